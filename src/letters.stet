// Words and their letters.
import unicode

// A romanized word, as someone wrote it.
pub type Word = Text where 1 <= it.char_count() <= 64

// A finished spelling. A Latin letter that only looks Cyrillic would keep it from ever matching.
pub type Spelling = Text
  where it.char_count() <= 64 and is_spelling(it),
    "must be 1 to 64 Cyrillic letters, with any spaces or hyphens between them"

fn is_spelling(text: Str) -> Bool {
  not text.is_empty()
    and text == text.trim_chars(ascii_set(" -"))
    and letters_of(text).all(letter => is_spelling_letter(letter))
}

// The form in which rules and spellings are compared, so that it doesn't matter how a letter
// such as ö was typed. It's never stored in place of what someone wrote.
pub fn normalized(text: Str) -> Text { unicode.nfc(unicode.lower(text)) }

// Writes a romanized word's separators as `-`. The script puts U+202F before a suffix and U+180E
// before a final vowel, and word processors write the other two.
pub fn hyphenated(word: Str) -> Text {
  claim chars_of(result) == chars_of(word).map(it => if is_separator(it) { '-' } else { it })

  if not word.chars.any(it => stands_for_hyphen(it)) { return word }
  text_of(word.char_list().map(it => if stands_for_hyphen(it) { '-' } else { it }))
}

fn stands_for_hyphen(char: Char) -> Bool {
  char is '\u{202f}' | '\u{180e}' | '\u{2010}' | '\u{2011}'
}

spec fn is_separator(char: Char) -> Bool {
  char is '-' | '\u{202f}' | '\u{180e}' | '\u{2010}' | '\u{2011}'
}

// They're the same, except perhaps for which separator stands in each place.
pub spec fn differ_only_in_separators(a: Str, b: Str) -> Bool {
  (x, y) = (chars_of(a), chars_of(b))
  x.size == y.size and every at in 0..x.size {
    x[at] == y[at] or (is_separator(x[at]) and is_separator(y[at]))
  }
}

// The form in which romanized words are compared. The hyphens go in first, since a Σ before U+180E
// wouldn't get the lower case that it has before `-`.
pub fn normalized_word(word: Str) -> Text { normalized(hyphenated(word)) }

pub fn letters_of(text: Str) -> List<Char> { normalized(text).char_list() }

// The characters of a text, just as they are.
pub spec fn chars_of(text: Str) -> [Char] { text.chars.remaining() }

pub fn text_of(letters: [Char]) -> Text {
  claim chars_of(result) == letters

  Text.from_chars(letters)
}

pub proof fn same_chars(a: Str, b: Str) {
  claim if chars_of(a) == chars_of(b) { a == b }

  prove utf8_chars(a) == a.char_list().map(it => Int(u32(it))) and a.char_list() == chars_of(a)
  prove utf8_chars(b) == b.char_list().map(it => Int(u32(it))) and b.char_list() == chars_of(b)

  unicode.utf8_round_trips_text(a)
  unicode.utf8_round_trips_text(b)
}

// Hyphens divide a word into its stem and its suffixes. This returns the position of the first one
// from `start` on, or the word's size if there's none.
pub fn next_joint(word: [Char], start: Int) -> Int {
  claim start <= result <= word.size and (result == word.size or word[result] == '-')
  claim every at in start..result { word[at] != '-' }

  start + (word[start..].find('-') else word.size - start)
}

// Whether a finished spelling may have this character. Some suffixes follow a space or a hyphen.
pub fn is_spelling_letter(letter: Char) -> Bool {
  letter is '\u{400}'..='\u{481}' | '\u{48a}'..='\u{4ff}' | ' ' | '-'
}

test normalized {
  "Mongγol"     => "mongγol"
  "KO\u{308}ke" => "köke"
  "Өдөр"        => "өдөр"
}

test normalized_word {
  "A\u{202f}b\u{180e}c\u{2010}d\u{2011}e-f" => "a-b-c-d-e-f"
  "aΣ\u{180e}a"                             => "aς-a"
  "\u{a0}\u{ad}\u{180f}\u{2009}\u{2012}–—−" => "\u{a0}\u{ad}\u{180f}\u{2009}\u{2012}–—−"
}

// An exception is found by the start of a normalized word, which isn't normalized again.
test "a stem is normalized alike, with or without its suffixes" (stem: Text, suffix: Text) {
  (last, first) = (each("", "Σ", "O\u{308}", "İ"), each("", "Σ", "\u{308}"))
  (a, b) = (stem + last, first + suffix)
  expect normalized("{a}-{b}") == "{normalized(a)}-{normalized(b)}"
  expect normalized(normalized(a)) == normalized(a)
  expect normalized_word("{a}\u{180e}{b}") == "{normalized_word(a)}-{normalized_word(b)}"
}

expect "абвгдеёжзийклмноөпрстуүфхцчшщъыьэюя -".char_list().all(letter => is_spelling_letter(letter))
expect not "aoyγəö1".char_list().any(letter => is_spelling_letter(letter))
