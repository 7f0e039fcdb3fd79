// Says where in a JSON text an error is. A json.Error has a path of its own, but that keeps a
// name's escapes, cuts a long one short, and loses some characters.
import json

// The place that's been reached in an object or a list that's still open.
type Step = before_name | member(Text) | item(Int)

// Returns a path such as charges.YC.rates[0].price, with each name in full.
pub fn of_error(mistake: json.Error, source: [u8]) -> Text {
  offset = mistake.offset else return mistake.path
  var steps = steps_to(offset, source)

  // A missing field's offset is that of the object that lacks it.
  if mistake.cause is :missing {
    steps.push(:member(mistake.path.cut_last('.').1 else mistake.path))
  }

  var path = ""
  for step in steps {
    match step {
      :before_name => {}
      :member(name) => path.add(".{name}")
      :item(index) => path.add("[{index}]")
    }
  }

  path.trim_prefix(".")
}

// The text has to be JSON as far as `offset`, and to the end of any string that this is in.
fn steps_to(offset: Size, source: [u8]) -> List<Step> {
  var steps = List<Step>(), at = 0
  while at < offset {
    last = steps.size - 1
    match source[at] {
      '{' => steps.push(:before_name)
      '[' => steps.push(:item(0))
      '}' | ']' => steps.truncate(last)
      ',' => steps[last] = if steps[last] is :item(index) { :item(index + 1) } else { :before_name }
      '"' => {
        end = closing_quote(source, at)
        if steps[last] is :before_name { steps[last] = :member(name_in(source[at..=end])) }
        at = end
      }
      _ => {}
    }

    at += 1
  }

  steps
}

fn closing_quote(source: [u8], opening: Int) -> Int {
  var at = opening + 1
  while source[at] != '"' {
    at += if source[at] == '\\' { 2 } else { 1 }
  }

  at
}

fn name_in(quoted: [u8]) -> Text {
  json.unquote(quoted.utf8_lossy()) else panic("the JSON reader has accepted this string")
}
