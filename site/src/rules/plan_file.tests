import ./example
import ./samples { march_1 }

fn read_changed(before: Str, after: Str) -> Plan? {
  text = json.encode(example.plan(march_1))
  expect text.contains(before)
  read(text.replace(before, after))
}

expect read(json.encode(example.plan(march_1))) == example.plan(march_1)

test "other JSON isn't taken for an empty plan" {
  expect read(each("", "[]", `{}`, `{"name": "left-pad"}`)) is none
}

test "a figure out of range, or an id that's used twice, is refused" {
  expect read_changed(`"density":1200`, `"density":0`) is none
  expect read_changed(`"lorry_load":0`, `"lorry_load":` + each("-1", "2.5", "101")) is none
  expect read_changed(`"id":2`, `"id":1`) is none
}

test "a name that's misspelled is refused, and doesn't get a default" {
  name = each("yard", "length", "apron", "load_limit", "stacker_height", "walls", "patches", "gap")
  expect read_changed("\"{name}\":", "\"{name}_\":") is none
}

test "what's off the quay is brought onto it" {
  plan = read_changed(`"length":190`, `"length":140`) else panic("it should be read")
  expect plan.cargoes[2].crest.to.x == 140
}
