// Compares the parts of random titles, and searches of random catalogs, with catalog_model.tests.
import random
import settings
import ./answer { Answer }
import ./catalog_model { Catalog, Filed, gap_characters, separators }
import ./entry { Entry }
import ./rulebook { Rulebook }
import ./samples { draw, long_ago }
import ./speller { Speller }
import ./state { Submission }

// Words often share a spelling by these, and some spellings have a space, a hyphen or a mark.
const book = `
  {"rules":[{"name":"a","from":"a","to":"а","alternatives":[{"to":"б"},{"to":"x"}]},
    {"name":"b","from":"b","to":"б","alternatives":[{"to":"а б"},{"to":""}]},
    {"name":"o","from":"ö","to":"ө"},{"name":"1","from":"1","to":"а"}],
    "suffixes":[{"name":"a","forms":["-a"],"to":" а"},{"name":"b","forms":["-b"],"to":"-б"},
    {"name":"o","forms":["-ö"],"to":""}]}
  `

fn with_any_separators(edit rng: random.Rng, text: Str) -> Text {
  text.char_list()
    .map(it => if it == '-' { separators[rng.below(separators.size)] } else { "{it}" })
    .join("")
}

fn random_gap(edit rng: random.Rng) -> Text {
  gaps = gap_characters.char_list()
  "{gaps[rng.below(gaps.size)]}"
}

fn random_title(edit rng: random.Rng) -> Text {
  opening = random_gap(edit rng)
  var text = draw(edit rng, "||| |{opening}")
  for _ in 0..=rng.below(4) {
    text.add(draw(edit rng, "a|a|A|b|b|ö|O\u{308}|ab|x|1|01|"))
    text.add(draw(edit rng, "||||-a|-b|-ö|-a-b|-x|-|-1|-01-a"))
    gap = random_gap(edit rng)
    text.add(draw(edit rng, " | | | |  |, |{gap}|{gap}"))
  }

  with_any_separators(edit rng, text)
}

// Gives the state the rules and some exceptions, and returns the words of the approved ones.
fn add_rules(edit rng: random.Rng, edit state: State) -> List<Text> {
  state.rulebooks.insert(1, json.decode<Rulebook>(book))
  var approved = List<Text>()
  for word in [
    "a",
    "A b",
    "b a",
    "a b a",
    "a a",
    "a-a b",
    "b O\u{308}-a",
    "a 1",
    "a ",
    "x",
    "b b",
    "a 1-a",
    "b-1 a",
  ] {
    if rng.below(2) == 0 { continue }
    spelling = draw(edit rng, "а|б|ө а|аб|а-б")
    var row = Entry {
      word: with_any_separators(edit rng, word),
      spelling,
      note: "",
      proposed: long_ago,
    }

    if rng.below(6) > 0 { row.approved = long_ago }
    if rng.below(6) == 0 { row.withdrawn = long_ago }
    if row.status() is :approved { approved.push(row.word) }
    state.exceptions.insert(word, row)
  }

  approved
}

test "a title has the parts that the model gives it" (seed: u32) {
  var rng = random.new(seed), state = State {}
  exceptions = add_rules(edit rng, edit state)
  rules = Speller(state)
  for _ in 0..20 {
    text = random_title(edit rng) + random_title(edit rng)
    parts = rules.parts_of(text)
    expect parts.map(it => it.text) == catalog_model.parts(text, exceptions)
    expect parts.all(it => it.kind.name == catalog_model.kind_of(it.text))
  }
}

test "a search asks for the words and numbers that the model reads in it" (seed: u32) {
  var rng = random.new(seed)
  for _ in 0..20 {
    var text = ""
    for _ in 0..rng.below(8) {
      gap = random_gap(edit rng)
      text.add(draw(edit rng, "1|2|01|1-2|2-01-1|-|-|А|а-б|٣|\u{2011}|{gap}|{gap}|{gap}"))
    }

    expect words_in(text) == catalog_model.sought_in(text)
  }
}

fn all_pages(state: State, words: [Text], limit: paging.PageSize) -> List<Text> {
  var items = List<Text>(), from = ""
  loop {
    page = documents(state, words, Wanted { from, limit })
    items.append(page.items.map(it => json.encode(it)))
    from = page.next else return items
    expect page.items.size == limit
  }
}

test "a search by words finds just what the model does, in its order" (seed: u32)
    with settings.Given = settings.give(Lexicon(0)) {
  var rng = random.new(seed), state = State {}, filed = List<Filed>()
  exceptions = add_rules(edit rng, edit state)
  for id in 0..10 {
    (text, is_title) = (random_title(edit rng), rng.below(2) == 0)
    state.submissions.insert("{id}", Submission { text, submitted: long_ago, is_title })
    state.documents.put("{id}", draw(edit rng, "MS|ms|MS |Ö|O\u{308}|\u{ff21}|\u{20000}"))
  }

  state.set_lexicon(Lexicon.of(state))
  state.documents.remove("{rng.below(10)}")
  for (id, document) in state.documents.all().to_list() {
    filed.push(Filed { document, text: state.linked_submission(id).text })
  }

  rules = Speller(state)
  model = Catalog(filed, exceptions, word => Answer(1, rules.spell(word)).candidates)
  likely = model.spellings() + ["1", "01", "а", "б"]
  for _ in 0..5 {
    words = Set.of(List.filled_by(1 + rng.below(3), _ => likely[rng.below(likely.size)])).keys()
    expect all_pages(state, words, 1 + rng.below(3)) == model.search(words)
  }
}

fn lexicon_with(rules: State, texts: [Text]) -> Lexicon {
  var state = copy rules
  for id, text in texts {
    state.submissions.insert("{id}", Submission { text, submitted: long_ago, is_title: id == 0 })
    state.documents.put("{id}", "MS {id}")
  }

  Lexicon.of(state)
}

test "both searches find the same submissions, whichever separators they were typed with" (
  seed: u32,
) {
  var rng = random.new(seed), state = State {}
  _ = add_rules(edit rng, edit state)
  plain = [letters.hyphenated(random_title(edit rng)), "a-a", "ab-ö-b", "b a-1"]
  typed = plain.map(it => with_any_separators(edit rng, it))
  (one, other) = (lexicon_with(state, plain), lexicon_with(state, typed))
  rules = Speller(state)
  spellings = plain.flat_map(it => rules.spell(it).candidates.map(candidate => candidate.spelling))
  for spelling in spellings { expect one.find(spelling) == other.find(spelling) }

  words = spellings + ["1", "01", "а", "б", "ө", "аб"]
  expect one.find_words(words) == other.find_words(words)
}
