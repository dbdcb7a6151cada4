// These tests break each rule in `State.rules` on purpose. The routes never do, so nothing else
// would notice if a rule were weakened or removed.
import ./comparison
import ./samples { long_ago }

fn proposal() -> entry.Entry {
  entry.Entry { word: "nom", spelling: "ном", note: "", proposed: long_ago }
}

fn approval() -> entry.Entry { entry.Entry { ..proposal(), approved: long_ago } }

fn revise(edit state: State, replayed: Int = 0, changed: Int = 0) {
  tally = Tally { replayed, passing: 0, changed, broken: 0, fixed: 0 }
  number = state.revision() + 1
  state.rulebooks.insert(number, Rulebook {})
  state.revisions.insert(number, Revision { subject: :rulebook, made: long_ago, tally })
  state.set_lexicon(Lexicon(number))
}

fn sample_state() -> State {
  var state = State {}
  state.submissions.insert("s", Submission { text: "Nom", submitted: long_ago })
  state.examples.insert("e", proposal())
  revise(edit state)
  state
}

// Returns whether the rules let someone in this role make this edit of the sample state.
fn is_allowed(make_edit: fn(edit State), role: access.Role = :scholar) -> Bool {
  is_allowed_from(sample_state(), make_edit, role)
}

fn is_allowed_from(before: State, make_edit: fn(edit State), role: access.Role) -> Bool {
  var after = copy before, tx = saved_state.fake_tx("ann", Moment.epoch(), access.level_of(role))
  make_edit(edit after)
  saved_state.run_rules(before, after, edit tx)
  tx.broken_rule is none
}

test "a submission is never edited or removed" {
  other = Submission { text: "nom", submitted: long_ago }
  expect is_allowed(state => state.submissions.put("t", other))
  expect not is_allowed(state => state.submissions.put("s", other))
  expect not is_allowed(state => state.submissions.remove("s"))
}

test "only a scholar changes the rules, and only in a new revision" {
  expect is_allowed(state => revise(edit state))
  expect not is_allowed(state => revise(edit state), role: :cataloger)
  expect not is_allowed(state => state.rulebooks.insert(2, Rulebook {}))
}

test "a revision is never edited or removed" {
  expect not is_allowed(state => state.revisions.remove(1))
  expect not is_allowed(state => state.rulebooks.remove(1))
}

test "a cataloger may propose an example, and only a scholar may approve one" {
  expect is_allowed(state => state.examples.put("f", proposal()), role: :cataloger)
  id = each("e", "f")
  expect is_allowed(state => state.examples.put(id, approval()))
  expect not is_allowed(state => state.examples.put(id, approval()), role: :cataloger)
}

test "an entry keeps its word and its spelling" {
  expect not is_allowed(state => state.examples.put("e", entry.Entry { ..proposal(), word: "ger" }))
  expect not is_allowed(state => state.examples.put("e", entry.Entry {
    ..proposal(),
    spelling: "гэр",
  }))

  expect not is_allowed(state => state.examples.remove("e"))
}

type Stage = proposed | approved | reapproved | turned_down | withdrawn | withdrawn_again

fn entry_at(stage: Stage) -> entry.Entry {
  later = Stamp { by: "bat", at: Moment.epoch() + 1h }
  match stage {
    :proposed => proposal()
    :approved => approval()
    :reapproved => entry.Entry { ..proposal(), approved: later }
    :turned_down => entry.Entry { ..proposal(), withdrawn: long_ago }
    :withdrawn => entry.Entry { ..approval(), withdrawn: long_ago }
    :withdrawn_again => entry.Entry { ..approval(), withdrawn: later }
  }
}

fn State.put_entry(edit self, is_exception: Bool, stage: Stage) {
  edit entries = if is_exception { @exceptions } else { @examples }
  entries.put("x", entry_at(stage))
}

test "a withdrawal is final, an approval stays on record, and a cataloger makes neither" {
  (from, to) = (each(Stage.proposed, :approved, :turned_down, :withdrawn), each(Stage.all))
  (is_exception, role) = (each(false, true), each(access.Role.cataloger, :scholar))
  var before = sample_state()
  before.put_entry(is_exception, from)
  is_saved = is_allowed_from(before, state => {
    state.put_entry(is_exception, to)
    if is_exception and role is :scholar { revise(edit state) }
  }, role)

  moves_on = from is :proposed or (from is :approved and to is :withdrawn | :withdrawn_again)
  expect is_saved == (from == to or (role is :scholar and moves_on))
}

test "at most 10,000 examples are approved" {
  expect is_allowed(state => for i in 0..10_000 { state.examples.put("{i}", approval()) })
  expect not is_allowed(state => for i in 0..10_001 { state.examples.put("{i}", approval()) })
}

test "a revision has a report on every approved example" {
  (replayed, changed) = (each(0, 1), each(0, 1))
  is_saved = is_allowed(state => {
    state.examples.put("e", approval())
    revise(edit state, replayed, changed)
  })

  expect is_saved == (replayed == 1 and changed == 0)
}

fn reported(word: Str, expected: Str) -> Change {
  outcome = comparison.Outcome { best: none, expected_rank: none, candidates: 0, cut_short: true }
  difference = comparison.Difference {
    verdict: :respelled,
    before: outcome,
    after: outcome,
    parted: none,
  }

  Change { word, expected, difference }
}

test "a change is reported with its revision, and is an approved example's" {
  (id, word, expected) = (each("e", "approved", "missing"), each("nom", "ger"), each("ном", "гэр"))
  is_saved = is_allowed(state => {
    state.examples.put("approved", approval())
    revise(edit state, replayed: 1, changed: 1)
    state.changes.put((2, id), reported(word, expected))
  })

  expect is_saved == (id == "approved" and word == "nom" and expected == "ном")
}

test "nothing is added to an earlier revision's report" {
  is_revised = each(false, true)
  expect not is_allowed(state => {
    state.examples.put("e", approval())
    if is_revised { revise(edit state, replayed: 1) }
    state.changes.put((1, "e"), reported("nom", "ном"))
  })
}

test "an exception is approved only in a revision, and only one for a word" {
  expect is_allowed(state => state.exceptions.put("x", proposal()), role: :cataloger)
  expect not is_allowed(state => state.exceptions.put("x", approval()))

  second_word = each("ger", "NOM")
  is_saved = is_allowed(state => {
    state.exceptions.put("x", approval())
    state.exceptions.put("y", entry.Entry { ..approval(), word: second_word })
    revise(edit state)
  })

  expect is_saved == (second_word == "ger")
}

test "the search has the latest revision and the latest document" {
  (revision, has_word) = (each(1, 2, 3), each(false, true))
  is_saved = is_allowed(state => {
    revise(edit state)
    state.documents.put("s", "MS 1")
    var searched = Lexicon(revision)
    if has_word { searched.catch_up(state) }
    state.set_lexicon(searched)
  })

  expect is_saved == (revision == 2 and has_word)
}

test "the search that the server started with lasts until a revision or a new document" {
  var started = sample_state()
  started.documents.put("s", "MS 1")
  started.lexicons.remove(0)
  expect is_allowed_from(started, state => state.documents.remove("s"), :cataloger)
  expect not is_allowed_from(started, state => state.documents.put("t", "MS 2"), :cataloger)
  expect not is_allowed_from(started, state => {
    revise(edit state)
    state.lexicons.remove(0)
  }, :scholar)
}
