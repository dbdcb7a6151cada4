// The stored data, and the rules that every change to it has to follow.
import server/saved_state { Tx }
import server/store
import ./letters { Word }

// Who did something, by their member's id, and when.
pub data Stamp { by: Text, at: Moment }

pub fn stamp(tx: Tx) -> Stamp { Stamp { by: tx.user_id, at: tx.now } }

// A word exactly as a cataloger sent it.
pub data Submission { text: Word, submitted: Stamp }

pub type State { pub submissions: store.Table<Text, Submission> = store.Table() }
pub State is store.Tables

pub const database = saved_state.Database<State>.new()

pub State is saved_state.Stored {
  keeps_members = true

  // This runs after every change. If a rule is broken, nothing is saved.
  fn rules(before: State, after: State, edit tx: Tx) {
    State { submissions } = after  // A new table won't compile until it's listed here.

    is_kept = submissions.all_old_rows(before.submissions, _ => false)
    text_is_kept = tx.keeps_rule("a submission is never edited or removed", is_kept)
    proved require text_is_kept
  }
}
