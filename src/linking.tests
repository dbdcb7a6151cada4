import settings
import ./replay { Tally }
import ./rulebook { Rule, Rulebook }
import ./samples { long_ago }
import ./state { Revision, Submission }

fn revise(edit state: State, a_becomes: Str) {
  number = state.revision() + 1
  tally = Tally { replayed: 0, passing: 0, changed: 0, broken: 0, fixed: 0 }
  state.rulebooks.insert(number, Rulebook { rules: [Rule { name: "a", from: "a", to: a_becomes }] })
  state.revisions.insert(number, Revision { subject: :rulebook, made: long_ago, tally })
  state.set_lexicon(Lexicon(number))
}

test "a submission's stem is found by the latest rules, even if it was prepared under others"
    with settings.Given = settings.give(Lexicon(0)) {
  (sent, is_overtaken) = (each(Sent.word("a-x"), :title("a-x")), each(false, true))
  var state = State {}
  revise(edit state, "а")
  (_, prepared) = prepare(state, sent, 1)
  if is_overtaken { revise(edit state, "э") }

  state.submissions.insert("1", Submission(sent, long_ago))
  link(edit state, "1", "MS 1", prepared)
  for (spelling, is_current) in [("а", not is_overtaken), ("э", is_overtaken)] {
    expect Lexicon.in_force(state).find_words([spelling]).is_empty() != is_current
  }
}
