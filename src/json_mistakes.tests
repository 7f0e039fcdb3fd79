import ./helpers { example_tables_json }
import ./tariff { Tables }

fn mistake_in(tables: Str) -> Text {
  _ = json.decode_strict<Tables>(tables) catch e { return describe(e, tables) }
  panic("the test's tables were accepted")
}

// Each way to replace `node`, or one value in it, with `true`, which fits nowhere in the tables.
// Each is that value's path, and the JSON that `node` then has.
fn with_each_value_wrong(node: json.Node, path: Str) -> List<(Text, Text)> {
  var ways: List<(Text, Text)> = [(path, "true")]
  match node.value() {
    :object(members) => for member in members {
      for (inner, wrong) in with_each_value_wrong(member.value, "{path}.{member.name}") {
        var tree = node.tree()
        expect tree.put(member.name, json.parse(wrong).tree())
        ways.push((inner, tree.json()))
      }
    }
    :list(_) => {
      items = node.list(f: item => item.json())
      for at in 0..items.size {
        for (inner, wrong) in with_each_value_wrong(node.item(at), "{path}[{at}]") {
          var edited = copy items
          edited[at] = wrong
          ways.push((inner, json.raw_list(edited)))
        }
      }
    }
    _ => {}
  }

  ways
}

test "whichever value in the tables is wrong, the refusal gives its whole path" {
  tables = json.parse(example_tables_json)
  for (path, wrong) in with_each_value_wrong(tables.root(), "")[1..] {
    expect mistake_in(wrong).starts_with("\"{path.trim_prefix(".")}\": must be ")
  }
}

// Each is the path of a table, the text that opens it, and a value that it accepts.
const tables_of_entries: List<(Text, Text, Text)> = [
  ("airports", `"airports":{`, `"GB"`),
  ("currencies", `"currencies":{`, `{"decimals":2}`),
  ("exchange_rates", `"exchange_rates":{`, `{}`),
  ("exchange_rates.GBP", `"exchange_rates":{"GBP":{`, "1.5"),
  ("charges", `"charges":{`, `{"name":"Fee","on":"arrival","rates":[]}`),
]

test "an entry that's wrong or repeated is named, in any characters" (characters: [Char?; 8]) {
  code = characters.filter_map(character => character.map(it => "{it}")).join("")
  (path, opening, valid) = tables_of_entries[each(0..tables_of_entries.size)]
  key = json.quote(code)
  entries = each("{key}:true,", "{key}:null,", "{key}:{valid},{key}:{valid},")
  tables = json.parse(example_tables_json).json().replace(opening, opening + entries)
  expect mistake_in(tables).starts_with("\"{path}.{code}\": ")
}

test "a code that's written with escapes is given without them" {
  expect mistake_in(`{"charges": {"\u00c9\/1": true}}`) == `"charges.É/1": must be an object`
}

test "a code is given in full, however long or odd it is" {
  code: Text = each("X".repeat(101), "A\u{7f}", `A"}],\`, "*, line 7")
  expect mistake_in(`{"charges": {CODE: {}}}`.replace("CODE", json.quote(code)))
    == "\"charges.{code}.name\": is needed"
}

test "a code that has half of a surrogate pair is given with a mark in its place" {
  expect mistake_in(`{"airports": {"L\ud83dW": "GB"}}`)
    == "\"airports.L\u{fffd}W\": has half of a surrogate pair"
}

test "a byte-order mark doesn't change which entry is named" {
  expect mistake_in("\u{feff}" + `{"charges":{"A":{"exempt_categories":["a",1]}}}`)
    == `"charges.A.exempt_categories[1]": must be a string`
}

test "a mistake that's in no entry is refused with its field or its byte" {
  expect mistake_in(`{"airports": []}`) == `"airports": must be an object`
  expect mistake_in(`{"airports": {"LGW" "GB"}}`)
    == "must be JSON, but has a syntax error at byte 20"
}
