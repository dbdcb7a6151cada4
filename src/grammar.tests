import json

// The field that a rulebook is refused for, or "" if it's accepted.
fn fault_in(book: Str) -> Text {
  rules = json.decode_strict<Rulebook>(book)
  _ = compile(rules) catch e { return error.field_of(e) }
  ""
}

fn fault_in_rule(fields: Str) -> Text {
  first = `{"name":"first","from":"<v>","to":""}`
  fault_in(`{"classes":{"v":"ae"},"rules":[` + first + ",\{" + fields + "}]}")
}

test fault_in {
  `{}`                      => ""
  `{"classes":{"":"a"}}`    => "classes"
  `{"classes":{"v":"<w>"}}` => "classes.v"
}

test "each form of a suffix is one hyphen and the letters after it" {
  book = `{"suffixes":[{"name":"s","forms":["-u","FORM"],"to":"ы"}]}`
  expect fault_in(book.replace("FORM", "-un")) == ""
  expect fault_in(book.replace("FORM", each("un", "u-n", "-u-n", "-<v>"))) == "suffixes[0].forms"
}

test "a harmony rule can't give two answers after one letter" {
  book = `
    {"classes":{"back":"ау"},"harmony":[{"name":"h","vowels":"ə",
      "agree":[{"after":"<back>","to":"а"},{"after":"FRONT","to":"э"}]}]}
    `
  expect fault_in(book.replace("FRONT", "эү")) == ""
  expect fault_in(book.replace("FRONT", each("эу", ""))) == "harmony[0].agree[1].after"
}

test fault_in_rule {
  `"name":"r","from":"a","to":"а","left":"#<v>","right":"<v>#"` => ""
  `"name":"first","from":"a","to":"а"`                          => "rules[1].name"
  `"name":"r","from":"","to":"а"`                               => "rules[1].from"
  `"name":"r","from":"<w>","to":"а"`                            => "rules[1].from"
  `"name":"r","from":"a","to":"<v>"`                            => "rules[1].to"
  `"name":"r","from":"a","to":"а","left":"a#"`                  => "rules[1].left"
  `"name":"r","from":"a","to":"а","right":"<v"`                 => "rules[1].right"
  `"name":"r","from":"a","to":"а","alternatives":[{"to":"#"}]`  => "rules[1].alternatives[0].to"
}
