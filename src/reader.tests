import ./samples { grammar_of }

// The forms that a word passes through.
fn forms(book: Str, word: Str, picks: [Int] = []) -> Text {
  derivation = attempt(grammar_of(book), word.char_list(), none, picks).derivation
  (derivation else return "given up").forms().join(" ")
}

test "rules apply in order, each to what the earlier ones left" {
  book = `
    {"classes":{"vowel":"au"},"rules":[
      {"name":"silent","from":"γ","to":"","left":"<vowel>","right":"<vowel>"},
      {"name":"long","from":"au","to":"уу"},
      {"name":"final","from":"<vowel>","to":"","right":"#"},
      {"name":"g","from":"γ","to":"г"}]}
    `
  expect forms(book, "aγula") == "aγula aula ууla ууl"
  expect forms(book, "γal") == "γal гal"
}

test "a rule skips its own output, but sees it as a left context" {
  expect forms(`{"rules":[{"name":"r","from":"a","to":"aa"}]}`, "aa") == "aa aaa aaaa"
  expect forms(`{"rules":[{"name":"r","from":"a","to":"b","left":"b"}]}`, "baa") == "baa bba bbb"
  expect forms(`{"rules":[{"name":"r","from":"a","to":"","left":"#"}]}`, "aab") == "aab ab b"
}

test "each fork takes the output that was picked for it, or else the usual one" {
  book = `{"rules":[{"name":"o","from":"o","to":"о","alternatives":[{"to":"у"}]}]}`
  expect forms(book, "ooo", [0, 1]) == "ooo оoo оуo оуо"
}

test "a reading is given up past 256 letters or 256 steps" {
  long = `{"rules":[{"name":"r","from":"a","to":"аааа"}]}`
  expect forms(long, "a".repeat(64)).ends_with("а".repeat(256))
  expect forms(long, "a".repeat(64) + "b") == "given up"

  busy = `{"rules":[{"name":"r","from":"a","to":"b"},{"name":"s","from":"b","to":"б"}]}`
  expect forms(busy, "a".repeat(128)).ends_with("б".repeat(128))
  expect forms(busy, "a".repeat(128) + "b") == "given up"
}

const declension = `
  {"rules":[{"name":"n","from":"n","to":"н"},{"name":"final","from":"a","to":"","right":"#"}],
    "suffixes":[
    {"name":"after n","forms":["-un","-u"],"left":"н","to":"ы"},
    {"name":"genitive","forms":["-un","-yin"],"to":"ын","alternatives":[{"to":"ийн"}]}]}
  `

test "rules spell the stem alone, and then each suffix takes the first entry that fits" {
  expect forms(declension, "na-un") == "na-un нa-un н-un ны"
  expect forms(declension, "b-un-u", [1]) == "b-un-u bийн-u bийны"
}

test "a suffix that no entry fits is left as it was submitted" {
  expect forms(declension, "b-u") == "b-u"
  expect forms(declension, "b-na--yin-") == "b-na--yin- b-na-ын-"
}

const harmony = `
  {"rules":[{"name":"a","from":"a","to":"а"},{"name":"o","from":"o","to":"о"},
    {"name":"u","from":"u","to":"у"},{"name":"i","from":"i","to":"и"}],
    "suffixes":[{"name":"instrumental","forms":["-bar"],"to":"əəр"}],
    "harmony":[
    {"name":"stem","vowels":"ао","agree":[{"after":"ау","to":"а"},{"after":"о","to":"о"}]},
    {"name":"suffix","vowels":"ə","otherwise":"э",
    "agree":[{"after":"ау","to":"а"},{"after":"о","to":"о"}]}]}
  `

test "a vowel agrees with the nearest one before it that isn't neutral" {
  expect forms(harmony, "oia-bar").ends_with(" оиаəəр оиоəəр оиооəр оиооор")
  expect forms(harmony, "ou-bar").ends_with(" оуəəр оуаəр оуаар")
  expect forms(harmony, "i-bar").ends_with(" иəəр иэəр иээр")
}

test "harmony takes no step for a vowel that agrees, or for a letter that no rule wrote" {
  expect forms(harmony, "aa") == "aa аa аа"
  expect forms(harmony, "aə") == "aə аə"
}
