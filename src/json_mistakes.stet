// Says what's wrong with a JSON text, and in which entry, for the person who has to correct it.
import json

// The place that's been reached in an object or a list that's still open.
type Step = before_name | member(Text) | item(Int)

// A json.Error's own text is meant for logs, so it has a * for each name that comes from the input:
// "charges.*.name, line 12": is needed. This returns the same text with those names put back.
pub fn describe(mistake: json.Error, source: [u8]) -> Text {
  if not mistake.logged_path().contains("*") { return "{mistake}" }
  "\"{full_path(mistake, source)}{line_suffix(mistake)}\": {mistake.reason}"
}

// Returns a text such as ", line 12". The error has no field for its line, so that's cut from the
// end of its logged path. There's none on the first line, or where the reason gives the line.
fn line_suffix(mistake: json.Error) -> Text {
  line = mistake.logged_path().cut_text(", line ").1 else return ""
  ", line {line}"
}

// Returns a path such as charges.YC.rates[0].price. It's read from the source, since the error's
// own `path` keeps a name's escapes, cuts a long one short, and loses some characters.
fn full_path(mistake: json.Error, source: [u8]) -> Text {
  offset = mistake.offset else return mistake.path
  var steps = steps_to(offset, source)

  // A missing field's offset is that of the object that lacks it.
  if mistake.cause is :missing {
    steps.push(:member(mistake.path.cut_last('.').1 else mistake.path))
  }

  var path = ""
  for step in steps {
    match step {
      :before_name => {}
      :member(name) => path.add(".{name}")
      :item(index) => path.add("[{index}]")
    }
  }

  path.trim_prefix(".")
}

// The text has to be JSON as far as `offset`, and to the end of any string that this is in.
fn steps_to(offset: Size, source: [u8]) -> List<Step> {
  var steps = List<Step>(), at = 0
  while at < offset {
    last = steps.size - 1
    match source[at] {
      '{' => steps.push(:before_name)
      '[' => steps.push(:item(0))
      '}' | ']' => steps.truncate(last)
      ',' => steps[last] = if steps[last] is :item(index) { :item(index + 1) } else { :before_name }
      '"' => {
        end = closing_quote(source, at)
        if steps[last] is :before_name { steps[last] = :member(name_in(source[at..=end])) }
        at = end
      }
      _ => {}
    }

    at += 1
  }

  steps
}

fn closing_quote(source: [u8], opening: Int) -> Int {
  var at = opening + 1
  while source[at] != '"' {
    at += if source[at] == '\\' { 2 } else { 1 }
  }

  at
}

fn name_in(quoted: [u8]) -> Text {
  json.unquote(quoted.utf8_lossy()) else panic("the JSON reader has accepted this string")
}
