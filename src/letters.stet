// Words and their letters.

// A romanized word, as someone wrote it.
pub type Word = Text where 1 <= it.char_count() <= 64
