// Spells every approved example by the rules before and after an edit, to see what it changes.
import json { Json }
import ./comparison { Difference }
import ./entry
import ./speller { Speller }
import ./state { State }

// `passing` counts the examples whose own spelling comes first after the edit.
pub data Tally { replayed: Int, passing: Int, changed: Int, broken: Int, fixed: Int }
pub Tally is Json

pub data Change { word: Text, expected: Text, difference: Difference }

// `revision` and `examples` say what the replay started from. Each change has its example's id.
pub data Report { revision: Int, examples: List<Text>, tally: Tally, changes: List<(Text, Change)> }

pub fn run(before: State, after: State) -> Report {
  (old_rules, new_rules) = (Speller(before), Speller(after))
  examples = entry.approved_ids(before.examples)
  var changes = List<(Text, Change)>(), passing = 0
  for (id, example) in before.examples.get_all(examples) {
    (was, now) = (old_rules.spell(example.word), new_rules.spell(example.word))
    if comparison.passes(now, example.spelling) { passing += 1 }
    difference = comparison.compare(was, now, example.spelling) else continue
    changes.push((id, Change { word: example.word, expected: example.spelling, difference }))
  }

  tally = Tally {
    replayed: examples.size,
    passing,
    changed: changes.size,
    broken: changes.count(((_, it)) => it.difference.verdict is :broken),
    fixed: changes.count(((_, it)) => it.difference.verdict is :fixed),
  }

  Report { revision: before.revision(), examples, tally, changes }
}

// Whether the replay would give the same report now. An example's word and spelling never change.
pub fn Report.is_current(self, state: State) -> Bool {
  @revision == state.revision() and @examples == entry.approved_ids(state.examples)
}
