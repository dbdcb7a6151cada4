// The rules as scholars write them. grammar.stet checks them and makes them ready to apply.
import json { Json }
import ./derivation { Cost }

pub type Name = Text
  where 1 <= it.char_count() <= 64 and not it.bytes.any(b => b is '/' | '<' | '>'),
    "must have 1 to 64 characters, and no /, < or >"

// Letters, or a pattern (see pattern.stet).
pub type Notation = Text where it.char_count() <= 64
pub type ClassLetters = Text where 1 <= it.char_count() <= 128
pub type Note = Text where it.char_count() <= 1_000

pub data Rulebook {
  classes: ClassList = Map(),
  rules: RuleList = [],
  suffixes: SuffixList = [],
  harmony: HarmonyList = [],
}

pub Rulebook is Json

pub type ClassList = Map<Text, ClassLetters> where it.size <= 200
pub type RuleList = List<Rule> where it.size <= 1_000
pub type SuffixList = List<Suffix> where it.size <= 1_000
pub type HarmonyList = List<Harmony> where it.size <= 32

// Rewrites `from` as `to` wherever it stands between `left` and `right` in a stem.
pub data Rule {
  name: Name,
  from: Notation,
  to: Notation,
  left: Notation = "",
  right: Notation = "",
  alternatives: Alternatives = [],
  note: Note = "",
}

pub Rule is Json

// Spells a suffix that's written in one of these forms, such as "-un", if what has been spelled
// before it ends with `left`. The first entry that fits is used.
pub data Suffix {
  name: Name,
  forms: Forms,
  to: Notation,
  left: Notation = "",
  alternatives: Alternatives = [],
  note: Note = "",
}

pub type Forms = List<Notation> where 1 <= it.size <= 16

// Another way to read the same letters. The usual way costs nothing.
pub data Alternative { to: Notation, cost: Cost = 1 }
pub type Alternatives = List<Alternative> where it.size <= 7

// Makes each of `vowels` agree with the nearest letter before it that's in one of the `after`s.
// Other letters are neutral. If there's no such letter, the vowel becomes `otherwise`, or is left.
pub data Harmony {
  name: Name,
  vowels: Notation,
  agree: Agreements,
  otherwise: Notation? = none,
  note: Note = "",
}

pub data Agreement { after: Notation, to: Notation }
pub type Agreements = List<Agreement> where 1 <= it.size <= 16
