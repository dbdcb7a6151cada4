import ./samples { spelled }

// Each spelling with its cost, and then … if the list was cut short.
fn Spellings.summary(self) -> Text {
  @candidates.map(it => "{it.spelling}:{it.cost}").join(" ") + if @is_cut_short { " …" } else { "" }
}

fn listed(book: Str, word: Str, exceptions: [(Str, Str)] = []) -> Text {
  spelled(book, word, exceptions).summary()
}

const ambiguous = `
  {"rules":[
    {"name":"t","from":"t","to":"т","alternatives":[{"to":"д","cost":3}]},
    {"name":"o","from":"o","to":"о","alternatives":[{"to":"у"}]}]}
  `

test "every reading is listed, the cheapest first" {
  expect listed(ambiguous, "to") == "то:0 ту:1 до:3 ду:4"
  expect listed(`{}`, "to") == "to:0"
}

test "a tie goes to the fewest uncovered letters, and then to the order of the outputs" {
  book = `
    {"rules":[{"name":"o","from":"o","to":"o",
      "alternatives":[{"to":"у","cost":0},{"to":"о","cost":0}]}]}
    `
  expect listed(book, "o") == "у:0 о:0 o:0"
}

test "readings that end in the same spelling are listed once, at the lowest cost" {
  book = `{"rules":[{"name":"o","from":"o","to":"о","alternatives":[{"to":""}]}]}`
  expect listed(book, "oo") == "оо:0 о:1 :2"
}

test "the search is cut short only past 64 readings, and keeps the cheapest" {
  all = spelled(ambiguous, "oooooo")
  expect all.candidates.size == 64 and not all.is_cut_short

  some_of = spelled(ambiguous, "t" + "o".repeat(63))
  expect some_of.candidates.size == 64 and some_of.is_cut_short
  expect some_of.candidates.all(it => it.cost <= 1)
}

test "a reading that's given up cuts the list short, and its alternatives are still tried" {
  book = `
    {"rules":[{"name":"a","from":"a","to":"bbbbbbbbb","alternatives":[{"to":"а"}]},
      {"name":"b","from":"b","to":"бббббббббббббббббббббббббббббббб"}]}
    `
  expect listed(book, "a") == "а:1 …"
}

test "a limit says so when it leaves something out" {
  spellings = spelled(ambiguous, "to")
  expect spellings.limited_to(4).summary() == "то:0 ту:1 до:3 ду:4"
  expect spellings.limited_to(2).summary() == "то:0 ту:1 …"
}

test "an exception comes first, however the word is typed, and the rules' readings follow" {
  expect listed(ambiguous, "TO", [("to", "ду")]) == "ду:0 то:0 ту:1 до:3"
  expect listed(ambiguous, "ot", [("o", "өө")]) == "от:0 ут:1 од:3 уд:4"

  long = "o".repeat(64)
  expect listed(ambiguous, long, [(long, "өө")]).starts_with("өө:0 ")
}

test "each of a word's exceptions comes before the rules' readings, in the order given" {
  exceptions = [("to", "ду"), ("to", "өө"), ("to", "ду")]
  expect listed(ambiguous, "to", exceptions) == "ду:0 өө:0 то:0 ту:1 до:3"
  expect listed(`{}`, "to-a", exceptions) == "ду-a:0 өө-a:0 to-a:0"
}

test "an exception takes suffixes, and governs their vowels without losing its own" {
  book = `
    {"rules":[{"name":"o","from":"o","to":"о"}],
      "suffixes":[{"name":"s","forms":["-a"],"to":"э","alternatives":[{"to":"эд","cost":9}]}],
      "harmony":[{"name":"h","vowels":"аоэ",
      "agree":[{"after":"а","to":"а"},{"after":"о","to":"о"}]}]}
    `
  expect listed(book, "o-a", [("o", "оа")]) == "оаа:0 оаад:9 оо:0 оод:9"
  expect listed(book, "o-a", [("o", "оа"), ("o-a", "оэ")]) == "оэ:0 оаа:0 оаад:9 оо:0 оод:9"
}

test "the general rules don't stand in for an exception that suffixes take past 256 letters" {
  book = `{"suffixes":[{"name":"s","forms":["-a"],"to":"` + "а".repeat(64) + `"}]}`
  fits = spelled(book, "o-a-a-a", [("o", "ө".repeat(64))])
  expect fits.candidates.map(it => it.excepted) == [1, 0] and not fits.is_cut_short

  too_long = spelled(book, "o-a-a-a-", [("o", "ө".repeat(64))])
  expect too_long.candidates.is_empty() and too_long.is_cut_short
}

fn by_sample(word: Str) -> Text {
  spelled(samples.sample_rulebook(), word).candidates.map(it => it.spelling).join(" ")
}

test by_sample {
  "Mongγol"      => "монгол"
  "aγula"        => "уул"
  "baγatur"      => "баатар"
  "ulaγan"       => "улаан"
  "köke"         => "хөх"
  "qar-a"        => "хар"
  "sayin"        => "сайн"
  "ǰil"          => "жил"
  "usun"         => "ус усан"
  "morin"        => "морь морин"
  "edür"         => "өдөр эдэр"
  "ulus-un"      => "улсын"
  "ger-ün"       => "гэрийн"
  "čaγ-un"       => "цагийн"
  "qaγan-u"      => "хааны"
  "qota-ača"     => "хотоос"
  "mongγol-iyar" => "монголоор"
  "nom-dur"      => "номд номод"
}
