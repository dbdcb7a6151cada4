// The stored data, and the rules that every change to it has to follow.
import error
import json { Json }
import server/saved_state { Tx }
import server/store
import ./access
import ./answer { Answer, TitleAnswer }
import ./entry { Entries }
import ./lexicon { Lexicon }
import ./replay { Change, Tally }
import ./rulebook { Rulebook }

// Who did something, and when. A member's name never changes, and no member is removed.
pub data Stamp { by: Text, at: Moment }
pub Stamp is Json

pub fn stamp(tx: Tx) -> Stamp {
  member = tx.members.get(tx.user_id) else panic("only a member's change is stamped")
  Stamp { by: member.name, at: tx.now }
}

// A route's caller type has refused everyone else already. This tests the role that `rules` sees,
// so that a proof can rely on it.
pub fn scholars_stamp(tx: Tx) -> Stamp {
  if tx.role < access.scholar_level { fail error.forbidden() }
  stamp(tx)
}

// A word or a title, exactly as a cataloger sent it.
pub type Sent = word(SubmittedText) | title(SubmittedText)
pub type SubmittedText = Text where 1 <= it.char_count() <= 500

// The flag is only how a `Sent` is saved, since the oldest rows have a bare word.
pub data Submission { text: SubmittedText, submitted: Stamp, is_title: Bool = false }

pub fn Submission.new(sent: Sent, submitted: Stamp) -> Submission {
  match sent {
    :word(text) => Submission { text, submitted }
    :title(text) => Submission { text, submitted, is_title: true }
  }
}

pub fn Submission.sent(self) -> Sent {
  if @is_title { :title(@text) } else { :word(@text) }
}

// What a revision changed.
pub type Subject = rulebook | rule(Text) | approved_exception(Text) | withdrawn_exception(Text)
pub Subject is Json

pub data Revision { subject: Subject, made: Stamp, tally: Tally }

pub type State {
  pub revisions: store.Table<Int, Revision> = store.Table(),      // numbered from 1
  pub rulebooks: store.Table<Int, Rulebook> = store.Table(),      // by the revision that saved each
  pub changes: store.Table<(Int, Text), Change> = store.Table(),  // by revision and example
  pub examples: Entries = store.Table(),
  pub exceptions: Entries = store.Table(),
  pub submissions: store.Table<Text, Submission> = store.Table(),

  // These three are by their submission's id.
  pub answers: store.Table<Text, Answer> = store.Table(),
  pub title_answers: store.Table<Text, TitleAnswer> = store.Table(),
  pub documents: store.Table<Text, Text> = store.Table(),

  // The search's index, once it has changed since the start. This has one row, and is a table
  // because no other kind of field can be left unsaved.
  pub lexicons: store.Table<Int, Frozen<Lexicon>, store.Unsaved> = store.Table(),
}

pub State is store.Tables

// The latest revision's number. Revision 0 has an empty rulebook.
pub fn State.revision(self) -> Size { @revisions.size() }

// The latest rulebook, even if the revision that saves it is still being made.
pub fn State.rulebook(self) -> Rulebook { @rulebook_at(Int.max_value()) }

pub fn State.rulebook_at(self, revision: Int) -> Rulebook {
  @rulebooks.all().through(revision).reversed().limit(1).values().first() else Rulebook {}
}

pub fn State.linked_submission(self, id: Str) -> Submission {
  @submissions.get(id) else panic("a document is saved with its submission")
}

pub fn State.set_lexicon(edit self, take new: Lexicon) { @lexicons.put(0, Frozen.of(new)) }

pub const database = saved_state.Database<State>.new()

pub State is saved_state.Stored {
  keeps_members = true

  // This runs after every change. If a rule is broken, nothing is saved.
  fn rules(before: State, after: State, edit tx: Tx) {
    // A new table won't compile until it's listed here.
    State {
      revisions,
      rulebooks,
      changes,
      examples,
      exceptions,
      submissions,
      answers: _,
      title_answers: _,
      documents,
      lexicons,
    } = after

    is_scholar = tx.role >= access.scholar_level

    is_kept = submissions.all_old_rows(before.submissions, _ => false)
    text_is_kept = tx.keeps_rule("a submission is never edited or removed", is_kept)
    proved require text_is_kept

    is_fixed = revisions.all_old_rows(before.revisions, _ => false)
      and rulebooks.all_old_rows(before.rulebooks, _ => false)
      and changes.all_old_rows(before.changes, _ => false)
    history_is_fixed = tx.keeps_rule("a revision is never edited or removed", is_fixed)
    proved require history_is_fixed

    is_revised = after.revision() > before.revision()
    scholar_revises = tx.keeps_rule("only a scholar makes a revision", is_scholar or not is_revised)
    proved require scholar_revises

    in_revision = rulebooks.all_changes(
      before.rulebooks,
      (number, _, _) => is_revised and number == after.revision(),
    )
    rules_are_revised = tx.keeps_rule("the rules change only in a new revision", in_revision)
    proved require rules_are_revised

    same_in_force = exceptions.all_changes(before.exceptions, (_, was, now) => {
      (was?.status() == some(:approved)) == (now?.status() == some(:approved))
    })

    exceptions_are_revised = tx.keeps_rule(
      "an exception begins or ends only in a new revision",
      is_revised or same_in_force,
    )
    proved require exceptions_are_revised

    is_single = exceptions.all_changes(before.exceptions, (_, _, now) => match now {
      some(row) if row.status() is :approved => entry.approved_count_for(exceptions, row.word) <= 1
      else => true
    })

    exception_is_single = tx.keeps_rule("a word has at most one approved exception", is_single)
    proved require exception_is_single

    is_reported = revisions.all_changes(before.revisions, (number, _, now) => {
      now is some(revision)
        and revision.tally.replayed == entry.approved_count(examples)
        and revision.tally.changed == changes.count_under(number)
    })

    tx.guard_rule("a revision has a report on every approved example", is_reported)

    is_of_example = changes.all_changes(before.changes, ((number, id), _, now) => {
      is_revised and number == after.revision() and is_about(now, examples.get(id))
    })

    tx.guard_rule(
      "a change is reported with its revision, and is an approved example's",
      is_of_example,
    )

    only_proposes = is_only_proposing(examples, before.examples)
      and is_only_proposing(exceptions, before.exceptions)
    scholar_decides =
      tx.keeps_rule("only a scholar approves or withdraws", is_scholar or only_proposes)
    proved require scholar_decides

    same_words =
      keeps_words(examples, before.examples) and keeps_words(exceptions, before.exceptions)
    words_are_kept = tx.keeps_rule("an entry keeps its word and its spelling", same_words)
    proved require words_are_kept

    is_final =
      keeps_decisions(examples, before.examples) and keeps_decisions(exceptions, before.exceptions)
    decisions_are_final =
      tx.keeps_rule("a withdrawal is final, and an approval stays on record", is_final)
    proved require decisions_are_final

    is_searchable = match lexicons.get(0) {
      some(it) => it.revision == after.revision() and it.missing_count(after) == 0
      none => not is_revised and documents.all_changes(before.documents, (_, _, now) => now is none)
    }

    tx.guard_rule("the search has the latest revision and the latest document", is_searchable)

    // Each edit replays them all, and has to finish within one request.
    tx.guard_rule(
      "at most 10,000 examples are approved",
      entry.approved_count(examples) <= 10_000,
      message: "10,000 examples are approved already. Withdraw one first.",
    )
  }
}

fn is_about(change: Change?, example: entry.Entry?) -> Bool {
  (some(reported), some(row)) = (change, example) else return false
  row.status() is :approved and reported.word == row.word and reported.expected == row.spelling
}

fn is_only_proposing(entries: Entries, before: Entries) -> Bool {
  entries.all_changes(before, (_, was, now) => was is none and now?.status() == some(:proposed))
}

fn keeps_words(entries: Entries, before: Entries) -> Bool {
  entries.all_changes(
    before,
    (_, was, now) => was is none or (was?.word == now?.word and was?.spelling == now?.spelling),
  )
}

fn keeps_decisions(entries: Entries, before: Entries) -> Bool {
  entries.all_changes(before, (_, was, now) => {
    was?.withdrawn is none and (was?.approved is none or was?.approved == now?.approved)
  })
}
