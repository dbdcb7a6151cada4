// These tests break each rule in `State.rules` on purpose. The routes never do, so nothing else
// would notice if a rule were weakened or removed.

const long_ago = Stamp { by: "ann", at: Moment.epoch() }

fn sample_state() -> State {
  var state = State {}
  state.submissions.insert("s", Submission { text: "Nom", submitted: long_ago })
  state
}

// Returns whether the rules allow this edit of the sample state.
fn is_allowed(make_edit: fn(edit State)) -> Bool {
  before = sample_state()
  var after = copy before, tx = saved_state.fake_tx("ann", Moment.epoch())
  make_edit(edit after)
  saved_state.run_rules(before, after, edit tx)
  tx.broken_rule is none
}

test "a submission is never edited or removed" {
  other = Submission { text: "nom", submitted: long_ago }
  expect is_allowed(state => state.submissions.put("t", other))
  expect not is_allowed(state => state.submissions.put("s", other))
  expect not is_allowed(state => state.submissions.remove("s"))
}
