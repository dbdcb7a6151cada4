// The notation in which a rule says what it applies to. A letter stands for itself, <name> for any
// letter of that class, and # for the edge of the stem.
import ./allowed
import ./letters { letters_of }

// The letters of each class, by its name.
pub type Classes = Map<Text, List<Char>>

// Each slot lists the letters that may stand in one position.
pub data Pattern { slots: List<List<Char>>, is_at_edge: Bool = false }

pub table Problem | reason: Literal {
  unknown_class   | "names a class that the rulebook doesn't have"
  stray_bracket   | "has a < or a > that isn't around the name of a class"
  misplaced_edge  | "may only have # at the start of a left context or the end of a right one"
}

pub fn parse(text: Str, classes: Classes) -> Pattern {
  var slots = List<List<Char>>(), rest = text
  loop {
    (plain, after_bracket) = rest.cut('<')
    if plain.has('#') { fail Problem.misplaced_edge }
    if plain.has('>') { fail Problem.stray_bracket }
    for letter in letters_of(plain) { slots.push([letter]) }

    (name, after_name) = (after_bracket else return Pattern { slots }).cut('>')
    rest = after_name else fail Problem.stray_bracket
    slots.push(classes.get(name) else fail Problem.unknown_class)
  }
}

pub fn parse_left(text: Str, classes: Classes) -> Pattern {
  Pattern { ..parse(text.trim_prefix("#"), classes), is_at_edge: text.starts_with("#") }
}

pub fn parse_right(text: Str, classes: Classes) -> Pattern {
  Pattern { ..parse(text.trim_suffix("#"), classes), is_at_edge: text.ends_with("#") }
}

pub fn Pattern.begins(self, letters: [Char]) -> Bool {
  claim result == allowed.begins_at(self, letters, 0)

  if letters.size < @slots.size or (@is_at_edge and letters.size > @slots.size) { return false }
  for at, slot in @slots {
    if not slot.has(letters[at]) { return false }
  }

  true
}

pub fn Pattern.ends(self, letters: [Char]) -> Bool {
  claim result == allowed.ends_at(self, letters, letters.size)

  if letters.size < @slots.size { return false }
  @begins(if @is_at_edge { letters } else { letters.last_items(@slots.size) })
}
