import ./samples { long_ago }
import ./state { Submission }

test "an edit's lexicon gets a submission that was saved after its draft was finished" {
  var state = State {}
  change = Edit.rulebook(0, Rulebook { rules: [Rule { name: "a", from: "a", to: "а" }] })
  (report, finished) = (try_out(state, change), Lexicon(1))

  state.submissions.insert("late", Submission { text: "a", submitted: long_ago })
  state.documents.put("late", "MS 1")
  commit(edit state, change, report, finished, long_ago)
  expect state.lexicons.get(0)?.find("а") == some([("late", 1)])
}
