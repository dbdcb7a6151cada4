// Divides a title into its words, numbers and gaps.
import json { Json }
import ./letters { chars_of, hyphenated, normalized_word, text_of }

// A romanized title, as someone wrote it.
pub type Title = Text
  where it.char_count() <= 500 and has_title_words(it),
    "must have at most 500 characters, and 1 to 50 words and numbers of at most 64 each"

fn has_title_words(text: Str) -> Bool {
  found = between_gaps(text)
  1 <= found.size <= 50 and found.all(it => it.char_count() <= 64)
}

pub type PartKind = word | number | gap
pub PartKind is Json

// `text` is as it was written.
pub data Part { kind: PartKind, text: Text }

fn is_gap(char: Char) -> Bool {
  char is ' ' | '\t' | '\r' | '\n' | '.' | ',' | ';' | ':' | '!' | '?'
    or char is '(' | ')' | '"' | '«' | '»' | '/' | '[' | ']' | '“' | '”' | '„' | '…'
    or char is '\u{2013}' | '\u{2014}'  // the en and em dashes
    or char is '\u{1802}' | '\u{1803}'  // the script's comma and full stop
}

pub fn is_number(chars: [Char]) -> Bool {
  not chars.is_empty() and chars.all(it => it is '0'..='9')
}

// The words and numbers, with none of them joined.
pub fn between_gaps(text: Str) -> List<Text> {
  chars = text.char_list()
  chars.split_where(it => is_gap(it)).filter(run => not run.is_empty()).map(run => text_of(run))
}

pub spec fn joined(parts: [Part]) -> [Char] { parts.flat_map(part => chars_of(part.text)) }

// It's a gap, a number or one word, or else words that an exception covers.
pub spec fn Part.is_sound(self, has_exception: fn(Str) -> Bool) -> Bool {
  chars = chars_of(@text)
  chars.size > 0 and match @kind {
    :gap => every it in chars { is_gap(it) }
    :number => every it in chars { it is '0'..='9' }
    :word => (any it in chars { not is_gap(it) and it is not '0'..='9' })
      and ((every it in chars { not is_gap(it) }) or is_covered(@text, has_exception))
  }
}

// Every other part is a gap, so no word or number is cut in two.
pub spec fn alternates(parts: [Part]) -> Bool {
  every at in 1..parts.size { (parts[at - 1].kind is :gap) != (parts[at].kind is :gap) }
}

// `has_exception` says whether a normalized word has an approved exception. Any text can be
// divided, since the search also reads those that were sent as one word.
pub fn parts_of(text: Str, has_exception: fn(Str) -> Bool) -> List<Part> {
  claim joined(result) == chars_of(text)
  claim every part in result { part.is_sound(has_exception) }
  claim alternates(result)

  chars = text.char_list()
  var parts = List<Part>(), start = 0
  while start < chars.size {
    invariant 0 <= start <= chars.size and joined(parts) == chars[..start]
    invariant if start < chars.size and parts.last() is some(last) {
      (last.kind is :gap) != is_gap(chars[start])
    }

    var end = run_end(chars, start)
    kind = kind_of(chars[start..end])
    if kind is :word { end = joined_end(chars, start, end, has_exception) }
    parts.push(Part { kind, text: text_of(chars[start..end]) })
    start = end
  }

  parts
}

// Where the gap, the word or the number that begins at `start` ends.
fn run_end(chars: [Char], start: Int) -> Int {
  require 0 <= start < chars.size
  claim start < result <= chars.size
  claim every at in start..result { is_gap(chars[at]) == is_gap(chars[start]) }
  claim result == chars.size or is_gap(chars[result]) != is_gap(chars[start])

  var end = start + 1
  while end < chars.size and is_gap(chars[end]) == is_gap(chars[start]) { end += 1 }
  end
}

fn kind_of(run: [Char]) -> PartKind {
  if is_gap(run[0]) { :gap } else if is_number(run) { :number } else { :word }
}

// The end of the most words that an exception joins to the one at `start..end`.
fn joined_end(chars: [Char], start: Int, end: Int, has_exception: fn(Str) -> Bool) -> Int {
  require 0 <= start < end <= chars.size
  claim end <= result <= chars.size
  claim result == end
    or (is_covered(text_of(chars[start..result]), has_exception)
      and (result == chars.size or is_gap(chars[result])))

  var longest = end, reached = end
  while neighbor_end(chars, reached) is some(next) {
    if is_covered(text_of(chars[start..next]), has_exception) { longest = next }
    reached = next
  }

  longest
}

// The end of the word that follows the one ending at `end`, if only spaces are between them.
fn neighbor_end(chars: [Char], end: Int) -> Int? {
  claim if result is some(next) {
    end < next <= chars.size and (next == chars.size or is_gap(chars[next]))
  }

  start = end + try chars[end..].find_where(it => it != ' ')
  next = run_end(chars, start)
  if kind_of(chars[start..next]) is :word { next } else { none }
}

// Whether an exception covers these words, with or without more suffixes on the last.
fn is_covered(words: Str, has_exception: fn(Str) -> Bool) -> Bool {
  whole = normalized_word(single_spaced(words))
  last_start = whole.size - (whole.cut_last(' ').1 else whole).size
  for stem in stems_of(whole) {
    if stem.size > last_start and has_exception(stem) { return true }
  }

  has_exception(whole)
}

// A word part in the form in which it's spelled.
pub fn single_spaced(words: Str) -> Text {
  claim if not words.has(' ') { result == words }

  if not words.has(' ') { return words }
  words.split(' ').filter(it => not it.is_empty()).join(" ")
}

// The word cut off before each of its hyphens, where that leaves something.
pub fn stems_of(word: Str) -> List<Str> {
  var stems = List<Str>()
  for at in 1..word.size {
    if word[at] == '-' { stems.push(word[..at]) }
  }

  stems
}

// The numbers among the pieces into which hyphens divide a word part's words.
pub fn numbers_in(words: Str) -> List<Text> {
  // Few have one, and an edit asks of all.
  if not words.bytes.any(it => it.is_digit()) { return [] }
  hyphenated(words)
    .char_list()
    .split_where(it => it is '-' | ' ')
    .filter(piece => is_number(piece))
    .map(piece => text_of(piece))
}
