// A word with its right spelling, which a cataloger proposes and a scholar may approve. Examples
// and exceptions are both entries.
import error
import json { Json }
import server/store
import ./letters { hyphenated, normalized_word, Spelling, Word }
import ./rulebook { Note }
import ./spelling { ApprovedException }
import ./state { Stamp }

pub type Status = proposed | approved | withdrawn
pub Status is Json

pub data Entry {
  word: Word,
  spelling: Spelling,
  note: Note,
  proposed: Stamp,
  approved: Stamp? = none,
  withdrawn: Stamp? = none,
}

pub fn Entry.status(self) -> Status {
  if @withdrawn is not none {
    :withdrawn
  } else if @approved is not none {
    :approved
  } else {
    :proposed
  }
}

pub data EntryIndexes { status: store.Index<Text>, approved_word: store.Index<Text> }

pub EntryIndexes is store.Indexes<Text, Entry> {
  fn add_keys(edit self, _id: Text, entry: Entry) {
    @status.add(entry.status().name)
    if entry.status() is :approved { @approved_word.add(normalized_word(entry.word)) }
  }
}

pub type Entries = store.Table<Text, Entry, store.InMemory, EntryIndexes>

pub fn approved_count(entries: Entries) -> Int {
  entries.count_by(it => it.status, Status.approved.name)
}

pub fn approved_ids(entries: Entries) -> List<Text> {
  claim every id: Text {
    result.has(id) == (entries.row(id)?.status() == some(:approved))
  }

  entries.all_with_key(it => it.status, Status.approved.name).keys()
}

// The approved exceptions for a word that has been normalized. It has several only if they were
// approved while its separators made them different words. One that was typed with `-` comes first,
// so that the word typed that way keeps its first spelling.
pub fn approved_for(entries: Entries, word: Str) -> List<ApprovedException> {
  claim every it in result {
    entries.row(it.id) is some(row) and row.is_approved_for(word) and row.spelling == it.spelling
  }

  claim every id: Text {
    if entries.row(id) is some(row) and row.is_approved_for(word) {
      any it in result { it.id == id }
    }
  }

  var found = List<ApprovedException>()
  for id in entries.all_with_key(it => it.approved_word, word).keys() {
    row = entries.get(id) else panic("an index only has stored rows")
    at = if hyphenated(row.word) == row.word { 0 } else { found.size }
    found.insert(at, ApprovedException { id, spelling: row.spelling })
  }

  found
}

pub spec fn Entry.is_approved_for(self, word: Str) -> Bool {
  @approved is not none and @withdrawn is none and normalized_word(@word) == word
}

// How many entries are approved for a word, however it was typed.
pub fn approved_count_for(entries: Entries, word: Str) -> Int {
  entries.count_by(it => it.approved_word, normalized_word(word))
}

pub type Decision = approve | withdraw

// A withdrawal also turns down a proposal. It's final, though the word may be proposed again.
table may_follow(status: Status, decision: Decision) -> Bool {
  :proposed | _         => true
  :approved | :withdraw => true
  _         | _         => false
}

pub fn decide(edit entries: Entries, id: Str, decision: Decision, stamp: Stamp) -> Entry {
  var entry = error.found(entries.get(id))
  if not may_follow(entry.status(), decision) {
    fail error.conflict("it's already {entry.status()}", code: "already_decided")
  }

  match decision {
    :approve => entry.approved = stamp
    :withdraw => entry.withdrawn = stamp
  }

  entries.put(id, entry)
  entry
}
