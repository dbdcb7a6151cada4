// Compares the answers with a slow model, which carries every reading along at once and shares none
// of their code. The rulebooks are random, and use so few letters that their rules often meet. The
// model gets its letters in lower case and composed, and the speller gets them typed in any way.
import json
import random
import ./answer { Answer, Choice, Mark, ShownStep }
import ./derivation { Kind }
import ./entry { Entry }
import ./grammar
import ./rulebook { Agreement, Alternative, Harmony, Rule, Rulebook, Suffix }
import ./samples { draw, long_ago, spelled }
import ./speller { Speller }
import ./spelling
import ./state { State }
import ./comparison

type Origin = submitted | rule | exception
data Cell { letter: Char, origin: Origin }
data Reading { cells: List<Cell>, excepted: Int = 0, cost: Int = 0, steps: List<ShownStep> = [] }

// Where a rule applies: it finds `from` at the end of a reading, and `rest` is still to come.
data Site { kind: Kind, rule: Text, from: Text, rest: Text }

fn cells_of(text: Str, origin: Origin) -> List<Cell> {
  text.char_list().map(letter => Cell { letter, origin })
}

fn text_of(cells: [Cell]) -> Text { Text.from_chars(cells.map(cell => cell.letter)) }

// The rulebooks have one class, so a pattern is one of at most two texts. # is matched as a letter.
fn texts_of(pattern: Str) -> List<Text> {
  [pattern.replace("<v>", "a"), pattern.replace("<v>", "а")]
}

fn has_left(cells: [Cell], left: Str) -> Bool {
  texts_of(left).any(text => "#{text_of(cells)}".ends_with(text))
}

fn has_right(cells: [Cell], right: Str) -> Bool {
  texts_of(right).any(text => "{text_of(cells)}#".starts_with(text))
}

fn extended(reading: Reading, site: Site, to: Str, cost: Int = 0) -> Reading {
  cells = reading.cells + cells_of(to, if site.kind is :exception { :exception } else { :rule })
  Site { kind, rule, from, rest } = site
  result = text_of(cells) + rest
  step = ShownStep { kind, rule, at: reading.cells.size, from, to, cost, result }
  Reading { ..reading, cells, cost: reading.cost + cost, steps: reading.steps + [step] }
}

fn forked(reading: Reading, site: Site, to: Str, alternatives: [Alternative]) -> List<Reading> {
  ([Alternative { to, cost: 0 }] + alternatives).map(it => extended(reading, site, it.to, it.cost))
}

fn rewritten(done: Reading, rest: [Cell], suffixes: Str, rule: Rule) -> List<Reading> {
  if rest.is_empty() { return [done] }
  size = texts_of(rule.from)[0].char_count()
  if has_right(rest, rule.from)
      and has_left(done.cells, rule.left)
      and has_right(rest[size..], rule.right) {
    (from, later) = (text_of(rest[..size]), text_of(rest[size..]) + suffixes)
    site = Site { kind: :rewrite, rule: rule.name, from, rest: later }
    return forked(done, site, rule.to, rule.alternatives)
      .flat_map(it => rewritten(it, rest[size..], suffixes, rule))
  }

  rewritten(Reading { ..done, cells: done.cells + [rest[0]] }, rest[1..], suffixes, rule)
}

fn suffixed(reading: Reading, form: Str, rest: Str, book: Rulebook) -> List<Reading> {
  for suffix in book.suffixes {
    if suffix.forms.any(it => it == form) and has_left(reading.cells, suffix.left) {
      site = Site { kind: :suffix, rule: suffix.name, from: form, rest }
      return forked(reading, site, suffix.to, suffix.alternatives)
    }
  }

  [Reading { ..reading, cells: reading.cells + cells_of(form, :submitted) }]
}

fn harmonized(reading: Reading, rule: Harmony) -> Reading {
  var done = Reading { ..reading, cells: [] }
  for at, cell in reading.cells {
    var wanted = copy rule.otherwise
    for earlier in done.cells {
      for row in rule.agree {
        if row.after.char_list().has(earlier.letter) { wanted = row.to }
      }
    }

    (from, rest) = (text_of([cell]), text_of(reading.cells[at + 1..]))
    if wanted is some(to) and to != from and cell.origin == :rule and rule.vowels.contains(from) {
      done = extended(done, Site { kind: :harmony, rule: rule.name, from, rest }, to)
    } else {
      done.cells.push(cell)
    }
  }

  done
}

// An exception's id is its word.
fn every_reading(book: Rulebook, word: Str, exceptions: Map<Text, Text>) -> List<Reading> {
  parts = word.split('-').list()
  var readings: List<Reading> = [Reading { cells: cells_of(parts[0], :submitted) }]
  for rule in book.rules {
    readings = readings.flat_map(it => {
      rewritten(Reading { ..it, cells: [] }, it.cells, word.trim_prefix(parts[0]), rule)
    })
  }

  for at, piece in parts {
    stem = parts[..at + 1].join("-")
    rest = word.trim_prefix(stem)
    if at > 0 {
      readings = readings.flat_map(it => suffixed(it, "-{piece}", rest, book))
    }

    if exceptions.get(stem) is some(excepted) {
      site = Site { kind: :exception, rule: stem, from: stem, rest }
      readings.push(extended(Reading { cells: [], excepted: stem.char_count() }, site, excepted))
    }
  }

  for rule in book.harmony { readings = readings.map(it => harmonized(it, rule)) }
  readings
}

fn Reading.marks(self) -> List<Int> {
  List.filled_by(@cells.size, at => at).filter(at => {
    @cells[at].origin == :submitted or not "абэй".char_list().has(@cells[at].letter)
  })
}

// What a cataloger should be sent for this reading.
fn Reading.choice(self, word: Str) -> Choice {
  (letters, marks) = (@cells.map(cell => "{cell.letter}"), @marks())
  var marked = copy letters
  for at in marks { marked[at] = "[{letters[at]}]" }
  Choice {
    spelling: text_of(@cells),
    marked: marked.join(""),
    uncovered: marks.map(at => Mark { at, letter: letters[at] }),
    basis: if @excepted == 0 {
      :rules
    } else if @excepted == word.char_count() {
      :exception
    } else {
      :stem_exception
    },
    cost: @cost,
    steps: @steps,
  }
}

fn Reading.rank(self) -> (Int, Int, Int) { (-@excepted, @cost, @marks().size) }

const outputs = "а|б|э|а|б|a|b||аб|ba|й|ö"
const left_contexts = "||||#|a|б|<v>|#<v>|<v>b|й"

fn random_alternatives(edit rng: random.Rng) -> List<Alternative> {
  List.filled_by(rng.below(3), _ => Alternative { to: draw(edit rng, outputs), cost: rng.below(3) })
}

fn random_rulebook(edit rng: random.Rng) -> Rulebook {
  rules = List.filled_by(rng.below(4), at => Rule {
    name: "rule {at}",
    from: draw(edit rng, "a|b|a|b|<v>|ab|b<v>|а|ö"),
    to: draw(edit rng, outputs),
    left: draw(edit rng, left_contexts),
    right: draw(edit rng, "||||#|b|<v>|<v>#"),
    alternatives: random_alternatives(edit rng),
  })

  suffixes = List.filled_by(rng.below(4), at => Suffix {
    name: "suffix {at}",
    forms: [draw(edit rng, "-a|-b"), draw(edit rng, "-a|-ab|-ö")],
    to: draw(edit rng, outputs),
    left: draw(edit rng, left_contexts),
    alternatives: random_alternatives(edit rng),
  })

  harmony = List.filled_by(rng.below(3), at => Harmony {
    name: "harmony {at}",
    vowels: draw(edit rng, "аэ|a|э"),
    agree: [
      Agreement { after: "а", to: draw(edit rng, outputs) },
      Agreement { after: "эb", to: "э" },
    ],
    otherwise: if rng.below(2) == 0 { none } else { some(draw(edit rng, outputs)) },
  })

  Rulebook { classes: Map.of_pairs([("v", "aа")]), rules, suffixes, harmony }
}

// The ways in which a letter may be typed.
table typings(letter: Char) -> Str {
  'a'  => "a|A"
  'b'  => "b|B"
  'ö'  => "ö|Ö|o\u{308}|O\u{308}"
  'а'  => "а|А"
  'э'  => "э|Э"
  'й'  => "й|Й|и\u{306}|И\u{306}"
  else => ""
}

// Only a word's hyphens may be typed in other ways, and not a rulebook's.
fn typed_word(edit rng: random.Rng, word: Str) -> Text {
  typed(edit rng, word)
    .char_list()
    .map(it => if it == '-' {
      draw(edit rng, "-|\u{202f}|\u{180e}|\u{2010}|\u{2011}")
    } else {
      "{it}"
    })
    .join("")
}

fn typed(edit rng: random.Rng, text: Str) -> Text {
  text.char_list()
    .map(it => if typings(it).is_empty() { "{it}" } else { draw(edit rng, typings(it)) })
    .join("")
}

fn typed_rulebook(edit rng: random.Rng, take book: Rulebook) -> Rulebook {
  book.classes["v"] = typed(edit rng, "aа")
  for edit rule in book.rules {
    rule.from = typed(edit rng, rule.from)
    rule.to = typed(edit rng, rule.to)
    rule.left = typed(edit rng, rule.left)
    rule.right = typed(edit rng, rule.right)
    for edit other in rule.alternatives { other.to = typed(edit rng, other.to) }
  }

  for edit suffix in book.suffixes {
    for edit form in suffix.forms { form = typed(edit rng, form) }
    suffix.to = typed(edit rng, suffix.to)
    suffix.left = typed(edit rng, suffix.left)
  }

  for edit rule in book.harmony {
    rule.vowels = typed(edit rng, rule.vowels)
    rule.otherwise = rule.otherwise.map(it => typed(edit rng, it))
    for edit row in rule.agree {
      row = Agreement { after: typed(edit rng, row.after), to: typed(edit rng, row.to) }
    }
  }

  book
}

// The word also has an exception that's only proposed and one that was withdrawn, to be ignored.
fn typed_state(
  edit rng: random.Rng,
  book: Rulebook,
  word: Str,
  exceptions: Map<Text, Text>,
) -> State {
  var state = State {}
  state.rulebooks.insert(1, typed_rulebook(edit rng, book))
  proposal = Entry { word, spelling: "ббб", note: "", proposed: long_ago }
  state.exceptions.insert("0", proposal)
  state.exceptions.insert("1", Entry { ..proposal, approved: long_ago, withdrawn: long_ago })
  for stem, excepted in exceptions {
    state.exceptions.insert(stem, Entry {
      ..proposal,
      word: typed_word(edit rng, stem),
      spelling: typed(edit rng, excepted),
      approved: long_ago,
    })
  }

  state
}

fn compare(edit rng: random.Rng, book: Rulebook, word: Str, exceptions: Map<Text, Text>) {
  model = every_reading(book, word, exceptions)
  answer = Speller(typed_state(edit rng, book, word, exceptions)).spell(typed_word(edit rng, word))
  expect answer.is_cut_short == (model.size > 64)

  ranks = answer.candidates.map(it => (-it.excepted, it.cost, it.uncovered.size))
  expect ranks.is_sorted()
  expect Set.of(answer.candidates.map(it => it.spelling)).size == ranks.size
  sent = Answer(1, answer).candidates
  for at, shown in answer.candidates {
    expect shown.derivation.forms().last() == some(shown.spelling)
    expect model.any(it => {
      it.rank() == ranks[at]
        and text_of(it.cells) == shown.spelling
        and it.marks() == shown.uncovered
        and it.choice(word) == sent[at]
    })
  }

  // A reading may be missing only from a list that was cut short, where it's no better than the
  // last.
  last = ranks[ranks.size - 1]
  for reading in model {
    may_be_cut = answer.is_cut_short and (-reading.excepted, reading.cost) >= (last.0, last.1)
    text = text_of(reading.cells)
    at = answer.candidates.find_where(it => it.spelling == text)
    expect may_be_cut or (at is some(shown) and ranks[shown] <= reading.rank())
  }
}

test "the spellings, marks and steps are those of a model that tries every reading" (seed: u32) {
  var rng = random.new(seed)
  for _ in 0..20 {
    book = random_rulebook(edit rng)
    stem = draw(edit rng, "a|b|ab|ba|aab|bab|aа|x||ö|bö|b\u{308}")  // b's accent doesn't compose.
    word = stem + draw(edit rng, "|a|b") + draw(edit rng, "b|a|-a|-b|-ab|-a-b|-x-a|--a|-ö")
    var exceptions = Map<Text, Text>()
    for _ in 0..rng.below(3) {
      exceptions[draw(edit rng, "{word}|a|ab|ba|ab-a|ö")] = draw(edit rng, "а|эб|аэ|ай")
    }

    compare(edit rng, book, word, exceptions)
  }
}

// The shared steps of each reading that's as this side of the parting says.
fn routes_to(
  parted: comparison.Parting,
  side: comparison.Branch,
  spellings: spelling.Spellings,
) -> List<List<ShownStep>> {
  expect spellings.candidates[side.rank - 1].spelling == side.spelling
  count = parted.shared_steps
  (spellings.candidates + spellings.merged).filter_map(it => {
    steps = answer.shown_steps(it.derivation)
    fits = it.spelling == side.spelling
      and it.derivation.forms().get(count) == some(parted.form)
      and steps.get(count) == side.step
    if fits { some(copy steps[..count]) } else { none }
  })
}

test "after any edit, two derivations agree up to where they're said to part, and differ there" (
  seed: u32,
) {
  var rng = random.new(seed)
  for _ in 0..10 {
    (book, other) = (random_rulebook(edit rng), random_rulebook(edit rng))
    var edited = copy book
    if not book.rules.is_empty() and not other.rules.is_empty() {
      at = rng.below(book.rules.size)
      edited.rules[at] = Rule { ..other.rules[0], name: book.rules[at].name }
    } else {
      edited.suffixes = other.suffixes
    }

    word = draw(edit rng, "ab|bab|aab-a|ba-a-b")
    (before, after) = (spelled(json.encode(book), word), spelled(json.encode(edited), word))
    parted = comparison.compare(before, after, "аб")?.parted else continue
    (some(earlier), some(later)) = (parted.before, parted.after) else panic("a side is missing")
    expect earlier.step != later.step
    expect routes_to(parted, earlier, before)
      .any(steps => routes_to(parted, later, after).has(steps))
  }
}

// Adds one rule, suffix or harmony rule of the other rulebook, under the name "edited", or puts it
// in the place of one that had that name.
fn edited_books(edit rng: random.Rng, book: Rulebook, other: Rulebook) -> (Rulebook, Rulebook) {
  var before = copy book, after = copy book
  kind = rng.below(4)
  if kind == 0 and other.harmony.first() is some(rule) {
    after.harmony.insert(rng.below(book.harmony.size + 1), Harmony { ..rule, name: "edited" })
  } else if kind == 1 and other.suffixes.first() is some(suffix) {
    after.suffixes.insert(rng.below(book.suffixes.size + 1), Suffix { ..suffix, name: "edited" })
  } else if other.rules.first() is some(rule) {
    at = rng.below(book.rules.size + 1)
    after.rules.insert(at, Rule { ..rule, name: "edited" })
    if kind == 2 and other.rules.get(1) is some(was) {
      before.rules.insert(at, Rule { ..was, name: "edited" })
    }
  }

  (before, after)
}

// A list that's cut short may lack the reading that the edit led to.
fn expect_blame_on_edit(before: spelling.Spellings, after: spelling.Spellings) {
  if before.is_cut_short or after.is_cut_short { return }
  for difference in [
    comparison.compare(before, after, "аб"),
    comparison.compare(after, before, "аб"),
  ] {
    parted = difference?.parted else continue
    expect [parted.before, parted.after].any(side => side?.step?.rule == some("edited"))
  }
}

test "after an edit of one rule or exception, derivations are said to part at that one" (
  seed: u32,
) {
  var rng = random.new(seed)
  for _ in 0..20 {
    (book, other) = (random_rulebook(edit rng), random_rulebook(edit rng))
    (before, after) = edited_books(edit rng, book, other)
    word = draw(edit rng, "ab|bab|aab-a|ba-a-b")
    expect_blame_on_edit(spelled(json.encode(before), word), spelled(json.encode(after), word))

    // The exception's spelling is one that the rules give too, for the word or for its stem.
    stem = if rng.below(2) == 0 { word[..] } else { word.cut('-').0 }
    readings = spelled(json.encode(book), stem).candidates
    agreed = readings[rng.below(readings.size)].spelling
    excepted = spelling.spell(grammar.compile(book), word, it => if it == stem {
      [("edited", copy agreed)]
    } else {
      []
    })

    expect_blame_on_edit(spelled(json.encode(book), word), excepted)
  }
}

// The list has every reading that its rules allow, so only the edit can be why it lacks this one.
fn surely_lacks(spellings: spelling.Spellings, reading: spelling.Candidate?) -> Bool {
  it = reading else return false
  not spellings.is_cut_short and not (spellings.candidates + spellings.merged).has(it)
}

// The first position whose spelling or marks changed, or else the first that changed at all.
fn reported_position(before: spelling.Spellings, after: spelling.Spellings) -> Int? {
  (a, b) = (before.candidates, after.candidates)
  positions = List.filled_by(max(a.size, b.size), at => at)
  positions.find_where(at => {
    a.get(at)?.spelling != b.get(at)?.spelling or a.get(at)?.uncovered != b.get(at)?.uncovered
  }) else positions.find_where(at => a.get(at) != b.get(at))
}

// Adds a rule named "edited" to both, with the same usual output, so that most readings stay.
fn books_with_other_alternatives(edit rng: random.Rng, book: Rulebook) -> (Rulebook, Rulebook) {
  var before = copy book, after = copy book
  rule = Rule { name: "edited", from: draw(edit rng, "a|b"), to: draw(edit rng, outputs) }
  at = rng.below(book.rules.size + 1)
  before.rules.insert(at, Rule { ..rule, alternatives: random_alternatives(edit rng) })
  after.rules.insert(at, Rule { ..rule, alternatives: random_alternatives(edit rng) })
  (before, after)
}

test "a reading that an edit surely added or removed parts at that edit, whatever else is listed" (
  seed: u32,
) {
  var rng = random.new(seed)
  for _ in 0..20 {
    // A long word's list may be cut, and then the dear reading of x is the first to go.
    var book = random_rulebook(edit rng)
    dear = Alternative { to: "э", cost: rng.below(10) }
    book.rules.insert(0, Rule { name: "x", from: "x", to: "б", alternatives: [dear] })
    (one, edited) = if rng.below(2) == 0 {
      edited_books(edit rng, book, random_rulebook(edit rng))
    } else {
      books_with_other_alternatives(edit rng, book)
    }

    word = draw(edit rng, "a|b|b-a|ab|ba-a-b|xab|xaaaaaa|xbbbbbb-a|xabababab")
    exceptions = List.filled_by(rng.below(3), at => {
      (draw(edit rng, "{word}|{word.cut('-').0}|ba-a"), "exception {at}", draw(edit rng, "а|аб|эб"))
    })

    lists = [one, edited].map(rules => spelling.spell(grammar.compile(rules), word, stem => {
      exceptions.filter(it => it.0 == stem).map(it => (it.1, it.2))
    }))

    for from in 0..2 {
      (before, after) = (lists[from], lists[1 - from])
      at = reported_position(before, after) else continue
      if surely_lacks(after, before.candidates.get(at))
          or surely_lacks(before, after.candidates.get(at)) {
        parted = comparison.compare(before, after, "аб")?.parted else panic("no parting")
        steps = [parted.before, parted.after].filter_map(side => side?.step)
        expect steps.any(it => it.rule == "edited") and not steps.any(it => it.kind is :exception)
      }
    }
  }
}
