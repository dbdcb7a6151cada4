// Makes random edits, and checks where a report's `parted` says that two derivations parted.
// comparison.tests has the cases that were worked out by hand.
import json
import random
import ./answer { ShownStep }
import ./comparison { Branch, Parting }
import ./grammar
import ./random_rulebooks { outputs, random_alternatives, random_rulebook }
import ./rulebook { Alternative, Harmony, Rule, Rulebook, Suffix }
import ./samples { draw, spelled }
import ./spelling { ApprovedException, Candidate, Spellings }

// The shared steps of each reading that's as this side of the parting says.
fn routes_to(parted: Parting, side: Branch, spellings: Spellings) -> List<List<ShownStep>> {
  expect spellings.candidates[side.rank - 1].spelling == side.spelling
  count = parted.shared_steps
  (spellings.candidates + spellings.merged).filter_map(it => {
    steps = answer.shown_steps(it.derivation)
    fits = it.spelling == side.spelling
      and it.derivation.forms().get(count) == some(parted.form)
      and steps.get(count) == side.step
    if fits { some(copy steps[..count]) } else { none }
  })
}

test "after any edit, two derivations agree up to where they're said to part, and differ there" (
  seed: u32,
) {
  var rng = random.new(seed)
  for _ in 0..10 {
    (book, other) = (random_rulebook(edit rng), random_rulebook(edit rng))
    var edited = copy book
    if not book.rules.is_empty() and not other.rules.is_empty() {
      at = rng.below(book.rules.size)
      edited.rules[at] = Rule { ..other.rules[0], name: book.rules[at].name }
    } else {
      edited.suffixes = other.suffixes
    }

    word = draw(edit rng, "ab|bab|aab-a|ba-a-b")
    (before, after) = (spelled(json.encode(book), word), spelled(json.encode(edited), word))
    parted = comparison.compare(before, after, "аб")?.parted else continue
    (some(earlier), some(later)) = (parted.before, parted.after) else panic("a side is missing")
    expect earlier.step != later.step
    expect routes_to(parted, earlier, before)
      .any(steps => routes_to(parted, later, after).has(steps))
  }
}

// Adds one rule, suffix or harmony rule of the other rulebook, under the name "edited", or puts it
// in the place of one that had that name.
fn edited_books(edit rng: random.Rng, book: Rulebook, other: Rulebook) -> (Rulebook, Rulebook) {
  var before = copy book, after = copy book
  kind = rng.below(4)
  if kind == 0 and other.harmony.first() is some(rule) {
    after.harmony.insert(rng.below(book.harmony.size + 1), Harmony { ..rule, name: "edited" })
  } else if kind == 1 and other.suffixes.first() is some(suffix) {
    after.suffixes.insert(rng.below(book.suffixes.size + 1), Suffix { ..suffix, name: "edited" })
  } else if other.rules.first() is some(rule) {
    at = rng.below(book.rules.size + 1)
    after.rules.insert(at, Rule { ..rule, name: "edited" })
    if kind == 2 and other.rules.get(1) is some(was) {
      before.rules.insert(at, Rule { ..was, name: "edited" })
    }
  }

  (before, after)
}

// A list that's cut short may lack the reading that the edit led to.
fn expect_blame_on_edit(before: Spellings, after: Spellings) {
  if before.is_cut_short or after.is_cut_short { return }
  for difference in [
    comparison.compare(before, after, "аб"),
    comparison.compare(after, before, "аб"),
  ] {
    parted = difference?.parted else continue
    expect [parted.before, parted.after].any(side => side?.step?.rule == some("edited"))
  }
}

test "after an edit of one rule or exception, derivations are said to part at that one" (
  seed: u32,
) {
  var rng = random.new(seed)
  for _ in 0..20 {
    (book, other) = (random_rulebook(edit rng), random_rulebook(edit rng))
    (before, after) = edited_books(edit rng, book, other)
    word = draw(edit rng, "ab|bab|aab-a|ba-a-b")
    expect_blame_on_edit(spelled(json.encode(before), word), spelled(json.encode(after), word))

    // The exception's spelling is one that the rules give too, for the word or for its stem.
    stem = if rng.below(2) == 0 { word[..] } else { word.cut('-').0 }
    readings = spelled(json.encode(book), stem).candidates
    agreed = readings[rng.below(readings.size)].spelling
    excepted = spelling.spell(grammar.compile(book), word, it => if it == stem {
      [ApprovedException { id: "edited", spelling: agreed }]
    } else {
      []
    })

    expect_blame_on_edit(spelled(json.encode(book), word), excepted)
  }
}

// The list has every reading that its rules allow, so only the edit can be why it lacks this one.
fn surely_lacks(spellings: Spellings, reading: Candidate?) -> Bool {
  it = reading else return false
  not spellings.is_cut_short and not (spellings.candidates + spellings.merged).has(it)
}

// The first position whose spelling or marks changed, or else the first that changed at all.
fn reported_position(before: Spellings, after: Spellings) -> Int? {
  (a, b) = (before.candidates, after.candidates)
  positions = List.filled_by(max(a.size, b.size), at => at)
  positions.find_where(at => {
    a.get(at)?.spelling != b.get(at)?.spelling or a.get(at)?.uncovered != b.get(at)?.uncovered
  }) else positions.find_where(at => a.get(at) != b.get(at))
}

// Adds a rule named "edited" to both, with the same usual output, so that most readings stay.
fn books_with_other_alternatives(edit rng: random.Rng, book: Rulebook) -> (Rulebook, Rulebook) {
  var before = copy book, after = copy book
  rule = Rule { name: "edited", from: draw(edit rng, "a|b"), to: draw(edit rng, outputs) }
  at = rng.below(book.rules.size + 1)
  before.rules.insert(at, Rule { ..rule, alternatives: random_alternatives(edit rng) })
  after.rules.insert(at, Rule { ..rule, alternatives: random_alternatives(edit rng) })
  (before, after)
}

test "a reading that an edit surely added or removed parts at that edit, whatever else is listed" (
  seed: u32,
) {
  var rng = random.new(seed)
  for _ in 0..20 {
    // A long word's list may be cut, and then the dear reading of x is the first to go.
    var book = random_rulebook(edit rng)
    dear = Alternative { to: "э", cost: rng.below(10) }
    book.rules.insert(0, Rule { name: "x", from: "x", to: "б", alternatives: [dear] })
    (one, edited) = if rng.below(2) == 0 {
      edited_books(edit rng, book, random_rulebook(edit rng))
    } else {
      books_with_other_alternatives(edit rng, book)
    }

    word = draw(edit rng, "a|b|b-a|ab|ba-a-b|xab|xaaaaaa|xbbbbbb-a|xabababab")
    exceptions = List.filled_by(rng.below(3), at => {
      stem = draw(edit rng, "{word}|{word.cut('-').0}|ba-a")
      (stem, ApprovedException { id: "exception {at}", spelling: draw(edit rng, "а|аб|эб") })
    })

    lists = [one, edited].map(rules => spelling.spell(grammar.compile(rules), word, stem => {
      exceptions.filter(it => it.0 == stem).map(it => it.1)
    }))

    for from in 0..2 {
      (before, after) = (lists[from], lists[1 - from])
      at = reported_position(before, after) else continue
      if surely_lacks(after, before.candidates.get(at))
          or surely_lacks(before, after.candidates.get(at)) {
        parted = comparison.compare(before, after, "аб")?.parted else panic("no parting")
        steps = [parted.before, parted.after].filter_map(side => side?.step)
        expect steps.any(it => it.rule == "edited") and not steps.any(it => it.kind is :exception)
      }
    }
  }
}
