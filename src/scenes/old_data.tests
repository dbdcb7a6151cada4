// Today's server on data that earlier releases wrote.
import json
import server/rules
import server/saved_state
import server/scenarios
import server/store
import ../answer
import ../catalog_model { separators }
import ../comparison
import ../entry
import ../main
import ../replay
import ../rulebook
import ../samples { long_ago, sample_rulebook, spelled }
import ../state
import ./steps { first_change, found, found_by, marked_fields, parts_in, propose, sign_up, spell }

with scenarios

// A reported change, as it was saved before reports had marks.
data OldChange { word: Text, expected: Text, difference: OldDifference }

data OldDifference {
  verdict: comparison.Verdict,
  before: OldOutcome,
  after: OldOutcome,
  parted: OldParting?,
}

data OldOutcome { best: Text?, expected_rank: Int?, candidates: Int, cut_short: Bool }
data OldParting { shared_steps: Int, form: Text, before: OldBranch?, after: OldBranch? }
data OldBranch { rank: Int, spelling: Text, step: answer.ShownStep? }

const old_change = OldChange {
  word: "nom",
  expected: "ном",
  difference: OldDifference {
    verdict: :broken,
    before: OldOutcome { best: "ном", expected_rank: 1, candidates: 1, cut_short: false },
    after: OldOutcome { best: "нoм", expected_rank: none, candidates: 1, cut_short: false },
    parted: OldParting {
      shared_steps: 2,
      form: "нoм",
      before: OldBranch { rank: 1, spelling: "ном", step: none },
      after: OldBranch { rank: 1, spelling: "нoм", step: none },
    },
  },
}

// The tables that the release before the separators wrote, without today's rules on them.
type OldState {
  revisions: store.Table<Int, state.Revision> = store.Table(),
  rulebooks: store.Table<Int, rulebook.Rulebook> = store.Table(),
  changes: store.Table<(Int, Text), OldChange> = store.Table(),
  exceptions: store.Table<Text, entry.Entry> = store.Table(),
  submissions: store.Table<Text, state.Submission> = store.Table(),
  answers: store.Table<Text, answer.Answer> = store.Table(),
  title_answers: store.Table<Text, answer.TitleAnswer> = store.Table(),
  documents: store.Table<Text, Text> = store.Table(),
}

OldState is store.Tables

OldState is saved_state.Stored {
  keeps_members = true
  fn rules(_before: OldState, _after: OldState, edit _tx: saved_state.Tx) {}
}

fn old_part(text: Str) -> answer.ShownPart {
  if text == " " { return answer.ShownPart { kind: :gap, text } }
  alone = answer.Answer(1, spelled(sample_rulebook(), text))
  answer.ShownPart { kind: :word, text, candidates: alone.candidates, cut_short: alone.cut_short }
}

// That release took each separator for a letter, so it approved all three of these exceptions.
fn OldState.fill(edit self) {
  tally = replay.Tally { replayed: 0, passing: 0, changed: 0, broken: 0, fixed: 0 }
  @revisions.insert(1, state.Revision { subject: :rulebook, made: long_ago, tally })
  @rulebooks.insert(1, json.decode<rulebook.Rulebook>(sample_rulebook()))
  @changes.insert((1, "0"), old_change)

  for at, (word, spelling) in [
    ("sin\u{180e}e", "шинээ"),
    ("sin-e", "шинэ"),
    ("Sin\u{2011}e", "шине"),
  ] {
    @exceptions.insert("{at}", entry.Entry {
      word,
      spelling,
      note: "",
      proposed: long_ago,
      approved: long_ago,
    })
  }

  for at, text in ["ulus\u{202f}un", "sin\u{180e}e"] {
    spellings = spelled(sample_rulebook(), text)
    @submissions.insert("0{at}", state.Submission { text, submitted: long_ago })
    @answers.insert("0{at}", answer.Answer(1, spellings))
    @documents.insert("0{at}", "MS {at + 1}")
  }

  // It took this punctuation for letters too. The last title now has 240 numbers.
  for at, text in ["“nom”", "…", "{"1…".repeat(30)} ".repeat(8)] {
    parts = text.char_list().chunks_by(it => it == ' ').map(run => old_part(Text.from_chars(run)))
    @submissions.insert("0{at + 2}", state.Submission { text, submitted: long_ago, is_title: true })
    @title_answers.insert("0{at + 2}", answer.TitleAnswer(1, parts))
    @documents.insert("0{at + 2}", "MS {at + 3}")
  }
}

fn main_on_old_data() -> u8 {
  old_database = saved_state.Database<OldState>.new()
  {
    with saved_state.Store = old_database.open() {
      old_database.change(rules.no_caller(), (tables, _) => tables.fill())
    }
  } catch e {
    panic("the old data wasn't saved: {e}")
  }

  main.main()
}

fn with_old_data(scenario: fn()) {
  scenarios.run(
    main_on_old_data,
    settings: ["ADMIN_NAME=root", "ADMIN_PASSWORD=root password"],
    scenario,
  )
}

test "an old submission is found as if it had a hyphen, and keeps its answer until it's respelled" {
  with_old_data(() => {
    (ann, best_marked) = (sign_up("ann", :cataloger), "answer.candidates.0.marked")
    expect found("улсын").contains("MS 1") and found_by("улс") == ["MS 1: 1s"]
    expect ann.get("/submissions/00").text_at(best_marked) == "улас[\u{202f}]ун"
    expect ann.post("/submissions/00/respell", "").text_at(best_marked) == "улсын"
    expect ann.get("/submissions/00").text_at("text") == "ulus\u{202f}un"
  })
}

test "an old title is searched and respelled by the new gaps, however many words it has now" {
  with_old_data(() => {
    ann = sign_up("ann", :cataloger)
    expect found_by("ном") == ["MS 3: 1"] and found_by("1") == ["MS 5: 1"]
    expect ann.get("/submissions/02").text_at("answer.line") == "[“]ном[”]"
    expect ann.post("/submissions/02/respell", "").text_at("answer.line") == "“ном”"
    expect parts_in(ann.get("/submissions/03")) == ["word:…"]
    expect parts_in(ann.post("/submissions/03/respell", "")) == ["gap:…"]
    expect ann.post("/submissions/04/respell", "").int_at("answer.parts.size") == 480
    expect ann.get("/submissions").int_at("items.size") == 5
  })
}

test "an old report is as it was, with null for its marks" {
  with_old_data(() => {
    report = sign_up("ann", :cataloger).get("/revisions/1")
    expect first_change(report, marked_fields) == "null null null null"
    expect first_change(report, [
      "verdict", "before.best", "after.candidates", "parted.after.spelling",
    ]) == `"broken" "ном" 1 "нoм"`
  })
}

test "old exceptions that are now for one word all stay in force, until each is withdrawn" {
  with_old_data(() => {
    bat = sign_up("bat", :scholar)
    another = propose(bat, "/exceptions", "sin\u{202f}e", "шин").text_at("id")
    var in_force: List<Text> = ["шинэ", "шинээ", "шине"]
    for id in ["1", "0", "2"] {
      for separator in separators {
        sent = json.decode<answer.Answer>(spell(bat, "sin{separator}e").json_at("answer"))
        expect sent.candidates.map(it => it.spelling) == in_force + ["шин"]
        expect sent.candidates.count(it => it.basis is :exception) == in_force.size
      }

      for at, it in in_force { expect found_by(it) == ["MS 2: {at + 1}"] }
      expect bat.post("/exceptions/{another}/approve", "").text_at("error") == "has_exception"
      expect bat.post("/exceptions/{id}/withdraw", "").status() == 200
      expect found_by(in_force.remove(0)).is_empty()
    }

    expect bat.post("/exceptions/{another}/approve", "").status() == 200
  })
}
