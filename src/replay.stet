// Spells every approved example by the rules before and after an edit, to see what it changes.
import json { Json }
import ./comparison { Difference }
import ./entry { Entries }
import ./speller { Speller }
import ./state { State }

// `passing` counts the examples whose own spelling comes first after the edit.
pub data Tally { replayed: Int, passing: Int, changed: Int, broken: Int, fixed: Int }
pub Tally is Json

pub data Change { word: Text, expected: Text, difference: Difference }

// `revision` and `examples` say what the replay started from. Each change has its example's id.
// Only `run` can make a report, so no edit can be saved with one that's made up.
pub type Report {
  pub readonly revision: Int,
  pub readonly examples: List<Text>,
  pub readonly tally: Tally,
  pub readonly changes: List<(Text, Change)>,
}

// The change is an approved example's, and compares its old spellings with its new ones.
spec fn is_true_change(
  id: Text,
  change: Change,
  examples: Entries,
  was: Speller,
  now: Speller,
) -> Bool {
  examples.row(id) is some(example)
    and example.status() is :approved
    and change.word == example.word
    and change.expected == example.spelling
    and some(change.difference)
      == comparison.compare(was.spell(example.word), now.spell(example.word), example.spelling)
}

spec fn is_spelled_alike(word: Str, was: Speller, now: Speller) -> Bool {
  was.spell(word).is_listed_like(now.spell(word))
}

pub fn run(before: State, after: State) -> Report {
  // Every approved example is in the report, unless its spellings are the same in every way.
  claim every id: Text {
    if before.examples.row(id) is some(example) and example.status() is :approved {
      is_spelled_alike(example.word, Speller(before), Speller(after))
        or any it in result.changes { it.0 == id }
    }
  }

  claim every it in result.changes {
    is_true_change(it.0, it.1, before.examples, Speller(before), Speller(after))
  }

  claim result.revision == before.revision()
  claim result.examples == entry.approved_ids(before.examples)
  claim result.tally.replayed == result.examples.size

  (old_rules, new_rules) = (Speller(before), Speller(after))
  examples = entry.approved_ids(before.examples)
  var changes = List<(Text, Change)>(), replayed = 0, passing = 0
  for at, id in examples {
    invariant every it in changes {
      is_true_change(it.0, it.1, before.examples, old_rules, new_rules)
    }

    invariant every i in 0..at {
      before.examples.row(examples[i]) is some(row)
        and (is_spelled_alike(row.word, old_rules, new_rules)
          or any it in changes { it.0 == examples[i] })
    }

    example = before.examples.get(id) else panic("an index only has stored rows")
    (was, now) = (old_rules.spell(example.word), new_rules.spell(example.word))
    if comparison.compare(was, now, example.spelling) is some(difference) {
      changes.push((id, Change { word: example.word, expected: example.spelling, difference }))
    }

    if comparison.passes(now, example.spelling) { passing += 1 }
    replayed += 1  // The store checks this against its own count.
  }

  tally = Tally {
    replayed,
    passing,
    changed: changes.size,
    broken: changes.count(((_, it)) => it.difference.verdict is :broken),
    fixed: changes.count(((_, it)) => it.difference.verdict is :fixed),
  }

  Report { revision: before.revision(), examples, tally, changes }
}

// Whether the replay would give the same report now. An example's word and spelling never change.
pub fn Report.is_current(self, state: State) -> Bool {
  @revision == state.revision() and @examples == entry.approved_ids(state.examples)
}
