// Compares the answers with a slow model, which carries every reading along at once and shares none
// of their code. The model gets its letters in lower case and composed, and the speller gets them
// typed in any way.
import random
import ./answer { Answer, Choice, Mark, ShownStep }
import ./derivation { Kind }
import ./entry { Entry }
import ./random_rulebooks { random_rulebook }
import ./rulebook { Agreement, Alternative, Harmony, Rule, Rulebook }
import ./samples { draw, long_ago }
import ./speller { Speller }
import ./state { State }

type Origin = submitted | rule | exception
data Cell { letter: Char, origin: Origin }
data Reading { cells: List<Cell>, excepted: Int = 0, cost: Int = 0, steps: List<ShownStep> = [] }

// Where a rule applies: it finds `from` at the end of a reading, and `rest` is still to come.
data Site { kind: Kind, rule: Text, from: Text, rest: Text }

fn cells_of(text: Str, origin: Origin) -> List<Cell> {
  text.char_list().map(letter => Cell { letter, origin })
}

fn text_of(cells: [Cell]) -> Text { Text.from_chars(cells.map(cell => cell.letter)) }

// The rulebooks have one class, so a pattern is one of at most two texts. # is matched as a letter.
fn texts_of(pattern: Str) -> List<Text> {
  [pattern.replace("<v>", "a"), pattern.replace("<v>", "а")]
}

fn has_left(cells: [Cell], left: Str) -> Bool {
  texts_of(left).any(text => "#{text_of(cells)}".ends_with(text))
}

fn has_right(cells: [Cell], right: Str) -> Bool {
  texts_of(right).any(text => "{text_of(cells)}#".starts_with(text))
}

fn extended(reading: Reading, site: Site, to: Str, cost: Int = 0) -> Reading {
  cells = reading.cells + cells_of(to, if site.kind is :exception { :exception } else { :rule })
  Site { kind, rule, from, rest } = site
  result = text_of(cells) + rest
  step = ShownStep { kind, rule, at: reading.cells.size, from, to, cost, result }
  Reading { ..reading, cells, cost: reading.cost + cost, steps: reading.steps + [step] }
}

fn forked(reading: Reading, site: Site, to: Str, alternatives: [Alternative]) -> List<Reading> {
  ([Alternative { to, cost: 0 }] + alternatives).map(it => extended(reading, site, it.to, it.cost))
}

fn rewritten(done: Reading, rest: [Cell], suffixes: Str, rule: Rule) -> List<Reading> {
  if rest.is_empty() { return [done] }
  size = texts_of(rule.from)[0].char_count()
  if has_right(rest, rule.from)
      and has_left(done.cells, rule.left)
      and has_right(rest[size..], rule.right) {
    (from, later) = (text_of(rest[..size]), text_of(rest[size..]) + suffixes)
    site = Site { kind: :rewrite, rule: rule.name, from, rest: later }
    return forked(done, site, rule.to, rule.alternatives)
      .flat_map(it => rewritten(it, rest[size..], suffixes, rule))
  }

  rewritten(Reading { ..done, cells: done.cells + [rest[0]] }, rest[1..], suffixes, rule)
}

fn suffixed(reading: Reading, form: Str, rest: Str, book: Rulebook) -> List<Reading> {
  for suffix in book.suffixes {
    if suffix.forms.any(it => it == form) and has_left(reading.cells, suffix.left) {
      site = Site { kind: :suffix, rule: suffix.name, from: form, rest }
      return forked(reading, site, suffix.to, suffix.alternatives)
    }
  }

  [Reading { ..reading, cells: reading.cells + cells_of(form, :submitted) }]
}

fn harmonized(reading: Reading, rule: Harmony) -> Reading {
  var done = Reading { ..reading, cells: [] }
  for at, cell in reading.cells {
    var wanted = copy rule.otherwise
    for earlier in done.cells {
      for row in rule.agree {
        if row.after.char_list().has(earlier.letter) { wanted = row.to }
      }
    }

    (from, rest) = (text_of([cell]), text_of(reading.cells[at + 1..]))
    if wanted is some(to) and to != from and cell.origin == :rule and rule.vowels.contains(from) {
      done = extended(done, Site { kind: :harmony, rule: rule.name, from, rest }, to)
    } else {
      done.cells.push(cell)
    }
  }

  done
}

// An exception's id is its word.
fn every_reading(book: Rulebook, word: Str, exceptions: Map<Text, Text>) -> List<Reading> {
  parts = word.split('-').list()
  var readings: List<Reading> = [Reading { cells: cells_of(parts[0], :submitted) }]
  for rule in book.rules {
    readings = readings.flat_map(it => {
      rewritten(Reading { ..it, cells: [] }, it.cells, word.trim_prefix(parts[0]), rule)
    })
  }

  for at, piece in parts {
    stem = parts[..at + 1].join("-")
    rest = word.trim_prefix(stem)
    if at > 0 {
      readings = readings.flat_map(it => suffixed(it, "-{piece}", rest, book))
    }

    if exceptions.get(stem) is some(excepted) {
      site = Site { kind: :exception, rule: stem, from: stem, rest }
      readings.push(extended(Reading { cells: [], excepted: stem.char_count() }, site, excepted))
    }
  }

  for rule in book.harmony { readings = readings.map(it => harmonized(it, rule)) }
  readings
}

fn Reading.marks(self) -> List<Int> {
  List.filled_by(@cells.size, at => at).filter(at => {
    @cells[at].origin == :submitted or not "абэй".char_list().has(@cells[at].letter)
  })
}

// What a cataloger should be sent for this reading.
fn Reading.choice(self, word: Str) -> Choice {
  (letters, marks) = (@cells.map(cell => "{cell.letter}"), @marks())
  var marked = copy letters
  for at in marks { marked[at] = "[{letters[at]}]" }
  Choice {
    spelling: text_of(@cells),
    marked: marked.join(""),
    uncovered: marks.map(at => Mark { at, letter: letters[at] }),
    basis: if @excepted == 0 {
      :rules
    } else if @excepted == word.char_count() {
      :exception
    } else {
      :stem_exception
    },
    cost: @cost,
    steps: @steps,
  }
}

fn Reading.rank(self) -> (Int, Int, Int) { (-@excepted, @cost, @marks().size) }

// The ways in which a letter may be typed.
table typings(letter: Char) -> Str {
  'a'  => "a|A"
  'b'  => "b|B"
  'ö'  => "ö|Ö|o\u{308}|O\u{308}"
  'а'  => "а|А"
  'э'  => "э|Э"
  'й'  => "й|Й|и\u{306}|И\u{306}"
  else => ""
}

// Only a word's hyphens may be typed in other ways, and not a rulebook's.
fn typed_word(edit rng: random.Rng, word: Str) -> Text {
  typed(edit rng, word)
    .char_list()
    .map(it => if it == '-' {
      draw(edit rng, "-|\u{202f}|\u{180e}|\u{2010}|\u{2011}")
    } else {
      "{it}"
    })
    .join("")
}

fn typed(edit rng: random.Rng, text: Str) -> Text {
  text.char_list()
    .map(it => if typings(it).is_empty() { "{it}" } else { draw(edit rng, typings(it)) })
    .join("")
}

fn typed_rulebook(edit rng: random.Rng, take book: Rulebook) -> Rulebook {
  book.classes["v"] = typed(edit rng, "aа")
  for edit rule in book.rules {
    rule.from = typed(edit rng, rule.from)
    rule.to = typed(edit rng, rule.to)
    rule.left = typed(edit rng, rule.left)
    rule.right = typed(edit rng, rule.right)
    for edit other in rule.alternatives { other.to = typed(edit rng, other.to) }
  }

  for edit suffix in book.suffixes {
    for edit form in suffix.forms { form = typed(edit rng, form) }
    suffix.to = typed(edit rng, suffix.to)
    suffix.left = typed(edit rng, suffix.left)
  }

  for edit rule in book.harmony {
    rule.vowels = typed(edit rng, rule.vowels)
    rule.otherwise = rule.otherwise.map(it => typed(edit rng, it))
    for edit row in rule.agree {
      row = Agreement { after: typed(edit rng, row.after), to: typed(edit rng, row.to) }
    }
  }

  book
}

// The word also has an exception that's only proposed and one that was withdrawn, to be ignored.
fn typed_state(
  edit rng: random.Rng,
  book: Rulebook,
  word: Str,
  exceptions: Map<Text, Text>,
) -> State {
  var state = State {}
  state.rulebooks.insert(1, typed_rulebook(edit rng, book))
  proposal = Entry { word, spelling: "ббб", note: "", proposed: long_ago }
  state.exceptions.insert("0", proposal)
  state.exceptions.insert("1", Entry { ..proposal, approved: long_ago, withdrawn: long_ago })
  for stem, excepted in exceptions {
    state.exceptions.insert(stem, Entry {
      ..proposal,
      word: typed_word(edit rng, stem),
      spelling: typed(edit rng, excepted),
      approved: long_ago,
    })
  }

  state
}

fn compare(edit rng: random.Rng, book: Rulebook, word: Str, exceptions: Map<Text, Text>) {
  model = every_reading(book, word, exceptions)
  answer = Speller(typed_state(edit rng, book, word, exceptions)).spell(typed_word(edit rng, word))
  expect answer.is_cut_short == (model.size > 64)

  ranks = answer.candidates.map(it => (-it.excepted, it.cost, it.uncovered.size))
  expect ranks.is_sorted()
  expect Set.of(answer.candidates.map(it => it.spelling)).size == ranks.size
  sent = Answer(1, answer).candidates
  for at, shown in answer.candidates {
    expect shown.derivation.forms().last() == some(shown.spelling)
    expect model.any(it => {
      it.rank() == ranks[at]
        and text_of(it.cells) == shown.spelling
        and it.marks() == shown.uncovered
        and it.choice(word) == sent[at]
    })
  }

  // A reading may be missing only from a list that was cut short, where it's no better than the
  // last.
  last = ranks[ranks.size - 1]
  for reading in model {
    may_be_cut = answer.is_cut_short and (-reading.excepted, reading.cost) >= (last.0, last.1)
    text = text_of(reading.cells)
    at = answer.candidates.find_where(it => it.spelling == text)
    expect may_be_cut or (at is some(shown) and ranks[shown] <= reading.rank())
  }
}

test "the spellings, marks and steps are those of a model that tries every reading" (seed: u32) {
  var rng = random.new(seed)
  for _ in 0..20 {
    book = random_rulebook(edit rng)
    stem = draw(edit rng, "a|b|ab|ba|aab|bab|aа|x||ö|bö|b\u{308}")  // b's accent doesn't compose.
    word = stem + draw(edit rng, "|a|b") + draw(edit rng, "b|a|-a|-b|-ab|-a-b|-x-a|--a|-ö")
    var exceptions = Map<Text, Text>()
    for _ in 0..rng.below(3) {
      exceptions[draw(edit rng, "{word}|a|ab|ba|ab-a|ö")] = draw(edit rng, "а|эб|аэ|ай")
    }

    compare(edit rng, book, word, exceptions)
  }
}
