// The steps that the random scenes in reports.tests and current_search.tests share.
import server/scenarios { Reply, TestClient }
import ./steps { lose_power_and_start, propose, put_rule, put_rulebook, revision, small_rulebook }

pub type Sample = qo | qo_un | ta

pub fn Sample.word(self) -> Text { @name.replace("_", "-") }

// Approves an entry for the word, or withdraws the one that it has. `ids` has the approved ones.
pub fn toggle(scholar: TestClient, list: Str, edit ids: Map<Text, Text>, word: Str) -> Reply {
  if ids.swap_remove(word) is some(id) { return scholar.post("{list}/{id}/withdraw", "") }
  id = propose(scholar, list, word, "хо").text_at("id")
  ids[word] = id
  scholar.post("{list}/{id}/approve", "")
}

// The steps that the random tests of reports and of the search share.
pub type RulesStep = toggle_exception(Sample) | edit_rule(Bool) | restore_rulebook | lose_power

// Returns the report, if the step is an edit. `exceptions` is as for `toggle`.
pub fn take_step(scholar: TestClient, edit exceptions: Map<Text, Text>, step: RulesStep) -> Reply? {
  match step {
    :toggle_exception(sample) => toggle(scholar, "/exceptions", edit exceptions, sample.word())
    :edit_rule(is_back) =>
      put_rule(scholar, "q", if is_back { "х" } else { "к" }, "base={revision(scholar)}")
    :restore_rulebook => put_rulebook(scholar, small_rulebook)
    :lose_power => {
      lose_power_and_start()
      none
    }
  }
}
