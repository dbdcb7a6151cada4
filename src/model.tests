// Compares `spell` with a slow model, which carries every reading along at once and shares none of
// its code. The rulebooks are random, and use so few letters that their rules often meet.
import random
import ./grammar
import ./rulebook { Agreement, Alternative, Harmony, Rule, Rulebook, Suffix }
import ./spelling
import ./comparison

type Origin = submitted | rule | exception
data Cell { letter: Char, origin: Origin }
data Reading { cells: List<Cell>, excepted: Int = 0, cost: Int = 0 }

fn cells_of(text: Str, origin: Origin) -> List<Cell> {
  text.char_list().map(letter => Cell { letter, origin })
}

fn text_of(cells: [Cell]) -> Text { Text.from_chars(cells.map(cell => cell.letter)) }

// The rulebooks have one class, so a pattern is one of at most two texts. # is matched as a letter.
fn texts_of(pattern: Str) -> List<Text> {
  [pattern.replace("<v>", "a"), pattern.replace("<v>", "а")]
}

fn has_left(cells: [Cell], left: Str) -> Bool {
  texts_of(left).any(text => "#{text_of(cells)}".ends_with(text))
}

fn has_right(cells: [Cell], right: Str) -> Bool {
  texts_of(right).any(text => "{text_of(cells)}#".starts_with(text))
}

fn extended(reading: Reading, to: Str, alternatives: [Alternative]) -> List<Reading> {
  ([Alternative { to, cost: 0 }] + alternatives).map(it => {
    Reading {
      ..reading,
      cells: reading.cells + cells_of(it.to, :rule),
      cost: reading.cost + it.cost,
    }
  })
}

fn rewritten(done: Reading, rest: [Cell], rule: Rule) -> List<Reading> {
  if rest.is_empty() { return [done] }
  size = texts_of(rule.from)[0].char_count()
  if has_right(rest, rule.from)
      and has_left(done.cells, rule.left)
      and has_right(rest[size..], rule.right) {
    return extended(done, rule.to, rule.alternatives)
      .flat_map(it => rewritten(it, rest[size..], rule))
  }

  rewritten(Reading { ..done, cells: done.cells + [rest[0]] }, rest[1..], rule)
}

fn suffixed(reading: Reading, form: Str, book: Rulebook) -> List<Reading> {
  for suffix in book.suffixes {
    if suffix.forms.any(it => it == form) and has_left(reading.cells, suffix.left) {
      return extended(reading, suffix.to, suffix.alternatives)
    }
  }

  [Reading { ..reading, cells: reading.cells + cells_of(form, :submitted) }]
}

fn harmonized(reading: Reading, rule: Harmony) -> Reading {
  var cells = List<Cell>()
  for cell in reading.cells {
    var wanted = copy rule.otherwise
    for earlier in cells {
      for row in rule.agree {
        if row.after.char_list().has(earlier.letter) { wanted = row.to }
      }
    }

    if wanted is some(to) and cell.origin == :rule and rule.vowels.char_list().has(cell.letter) {
      cells.append(cells_of(to, :rule))
    } else {
      cells.push(cell)
    }
  }

  Reading { ..reading, cells }
}

fn every_reading(book: Rulebook, word: Str, exceptions: Map<Text, Text>) -> List<Reading> {
  parts = word.split('-').list()
  var readings: List<Reading> = [Reading { cells: cells_of(parts[0], :submitted) }]
  for rule in book.rules {
    readings = readings.flat_map(it => rewritten(Reading { ..it, cells: [] }, it.cells, rule))
  }

  for at, piece in parts {
    if at > 0 {
      readings = readings.flat_map(it => suffixed(it, "-{piece}", book))
    }

    stem = parts[..at + 1].join("-")
    if exceptions.get(stem) is some(spelled) {
      readings.push(Reading { cells: cells_of(spelled, :exception), excepted: stem.char_count() })
    }
  }

  for rule in book.harmony { readings = readings.map(it => harmonized(it, rule)) }
  readings
}

fn Reading.marks(self) -> List<Int> {
  List.filled_by(@cells.size, at => at).filter(at => {
    @cells[at].origin == :submitted or @cells[at].letter is 'a'..='z'
  })
}

fn Reading.rank(self) -> (Int, Int, Int) { (-@excepted, @cost, @marks().size) }

// One of the texts between the commas.
fn draw(edit rng: random.Rng, texts: Str) -> Text {
  choices = texts.split(',').list()
  choices[rng.below(choices.size)]
}

const outputs = "а,б,э,а,б,a,b,,аб,ba"
const left_contexts = ",,,,#,a,б,<v>,#<v>,<v>b"

fn random_alternatives(edit rng: random.Rng) -> List<Alternative> {
  List.filled_by(rng.below(3), _ => Alternative { to: draw(edit rng, outputs), cost: rng.below(3) })
}

fn random_rulebook(edit rng: random.Rng) -> Rulebook {
  rules = List.filled_by(rng.below(4), at => Rule {
    name: "rule {at}",
    from: draw(edit rng, "a,b,a,b,<v>,ab,b<v>,а"),
    to: draw(edit rng, outputs),
    left: draw(edit rng, left_contexts),
    right: draw(edit rng, ",,,,#,b,<v>,<v>#"),
    alternatives: random_alternatives(edit rng),
  })

  suffixes = List.filled_by(rng.below(4), at => Suffix {
    name: "suffix {at}",
    forms: [draw(edit rng, "-a,-b"), draw(edit rng, "-a,-ab")],
    to: draw(edit rng, outputs),
    left: draw(edit rng, left_contexts),
    alternatives: random_alternatives(edit rng),
  })

  harmony = List.filled_by(rng.below(3), at => Harmony {
    name: "harmony {at}",
    vowels: draw(edit rng, "аэ,a,э"),
    agree: [
      Agreement { after: "а", to: draw(edit rng, outputs) },
      Agreement { after: "эb", to: "э" },
    ],
    otherwise: if rng.below(2) == 0 { none } else { some(draw(edit rng, outputs)) },
  })

  Rulebook { classes: Map.of_pairs([("v", "aа")]), rules, suffixes, harmony }
}

fn compare(book: Rulebook, word: Str, exceptions: Map<Text, Text>) {
  model = every_reading(book, word, exceptions)
  answer = spelling.spell(grammar.compile(book), word, stem => ("id", try exceptions.get(stem)))
  expect answer.is_cut_short == (model.size > 64)

  ranks = answer.candidates.map(it => (-it.excepted, it.cost, it.uncovered.size))
  expect ranks.is_sorted()
  expect Set.of(answer.candidates.map(it => it.spelling)).size == ranks.size
  for at, shown in answer.candidates {
    expect shown.derivation.forms().last() == some(shown.spelling)
    expect model.any(it => {
      it.rank() == ranks[at]
        and text_of(it.cells) == shown.spelling
        and it.marks() == shown.uncovered
    })
  }

  // A reading may be missing only from a list that was cut short, where it's no better than the
  // last.
  last = ranks[ranks.size - 1]
  for reading in model {
    may_be_cut = answer.is_cut_short and (-reading.excepted, reading.cost) >= (last.0, last.1)
    text = text_of(reading.cells)
    at = answer.candidates.find_where(it => it.spelling == text)
    expect may_be_cut or (at is some(shown) and ranks[shown] <= reading.rank())
  }
}

test "the spellings are those of a model that tries every reading" (seed: u32) {
  var rng = random.new(seed)
  for _ in 0..20 {
    book = random_rulebook(edit rng)
    stem = draw(edit rng, "a,b,ab,ba,aab,bab,aа,x,")
    word = stem + draw(edit rng, ",a,b") + draw(edit rng, "b,a,-a,-b,-ab,-a-b,-x-a,--a")
    var exceptions = Map<Text, Text>()
    for _ in 0..rng.below(3) {
      exceptions[draw(edit rng, "{word},a,ab,ba,ab-a")] = draw(edit rng, "а,эб,аэ")
    }

    compare(book, word, exceptions)
  }
}

fn spelled(book: Rulebook, word: Str) -> spelling.Spellings {
  spelling.spell(grammar.compile(book), word, _ => none)
}

test "after any edit, two derivations agree up to where they're said to part, and differ there" (
  seed: u32,
) {
  var rng = random.new(seed)
  for _ in 0..10 {
    (book, other) = (random_rulebook(edit rng), random_rulebook(edit rng))
    var edited = copy book
    if not book.rules.is_empty() and not other.rules.is_empty() {
      at = rng.below(book.rules.size)
      edited.rules[at] = Rule { ..other.rules[0], name: book.rules[at].name }
    } else {
      edited.suffixes = other.suffixes
    }

    word = draw(edit rng, "ab,bab,aab-a,ba-a-b")
    (before, after) = (spelled(book, word), spelled(edited, word))
    parted = comparison.compare(before, after, "аб")?.parted else continue
    (some(earlier), some(later)) = (parted.before, parted.after) else panic("a side is missing")
    (a, b) =
      (before.candidates[earlier.rank - 1].derivation, after.candidates[later.rank - 1].derivation)
    count = parted.shared_steps
    expect a.steps[..count] == b.steps[..count] and earlier.step != later.step
    expect a.forms()[count] == parted.form and b.forms()[count] == parted.form
  }
}
