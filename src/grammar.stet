// A rulebook that has been checked, with its patterns parsed.
import error
import ./allowed
import ./derivation { Cost }
import ./letters { letters_of }
import ./pattern { Classes, Pattern }
import ./rulebook { Alternative, Harmony, Rule, Rulebook, Suffix }
import ./signature { Signature, signature_of }

pub data Grammar { rewrites: List<Rewrite>, endings: List<Ending>, harmonies: List<VowelRule> }

// What a rule may write. A rule's first output is its usual one, and costs nothing.
pub data Output { letters: List<Char>, cost: Cost }

// `needs` has a signature for each slot of `left`, `from` and `right`.
pub type Rewrite {
  pub readonly name: Text,
  pub readonly left: Pattern,
  pub readonly from: Pattern,
  pub readonly right: Pattern,
  pub readonly outputs: List<Output>,
  needs: List<Signature>,
} where not from.slots.is_empty()
  claim every need in @needs {
    any slot in @left.slots + @from.slots + @right.slots { signature.covers(need, slot) }
  }

// Most rules need a letter that the stem lacks, and that's quicker to see than to try each
// position.
pub fn Rewrite.may_apply(self, stem: Signature) -> Bool {
  claim result or every letters: List<Char> {
    if signature.covers(stem, letters) {
      every at in 0..letters.size { not allowed.applies(self, letters, at) }
    }
  }

  @needs.all(need => signature.may_share(need, stem))
}

pub data Ending { name: Text, forms: List<List<Char>>, left: Pattern, outputs: List<Output> }

// `after` has what a vowel becomes after each letter that isn't neutral.
pub data VowelRule {
  name: Text,
  vowels: Set<Char>,
  after: Map<Char, List<Char>>,
  otherwise: List<Char>?,
}

// Fails with a 400 that names the field at fault, such as rules[2].left.
pub fn compile(book: Rulebook) -> Grammar {
  classes = compile_classes(book)
  Grammar {
    rewrites: compile_list(
      "rules",
      book.rules,
      it => it.name,
      (field, it) => compile_rule(field, it, classes),
    ),
    endings: compile_list(
      "suffixes",
      book.suffixes,
      it => it.name,
      (field, it) => compile_suffix(field, it, classes),
    ),
    harmonies: compile_list(
      "harmony",
      book.harmony,
      it => it.name,
      (field, it) => compile_harmony(field, it, classes),
    ),
  }
}

fn invalid(field: Str, reason: Literal) -> error.Error {
  error.with_field(error.bad_request("{reason}", code: "invalid_rulebook"), field)
}

// A step names its rule, so no two in a list may share a name.
fn compile_list<T, R: Owned>(
  list: Str,
  items: [T],
  name_of: fn(T) -> Text,
  compile_item: fn(Str, T) -> R fails error.Error,
) -> List<R> {
  var names = Set<Text>(), compiled = List<R>()
  for at, item in items {
    if not names.add(name_of(item)) { fail invalid("{list}[{at}].name", "is already in use") }
    compiled.push(compile_item("{list}[{at}]", item))
  }

  compiled
}

fn compile_classes(book: Rulebook) -> Classes {
  var classes = Classes()
  for name, members in book.classes {
    if rulebook.Name.of(name) is none { fail invalid("classes", "has a name that isn't allowed") }
    classes[name] = plain_letters("classes.{name}", members)
  }

  classes
}

// The notation's own signs are refused here, where they'd be taken for letters.
fn plain_letters(field: Str, text: Str) -> List<Char> {
  if text.bytes.any(b => b is '#' | '<' | '>') { fail invalid(field, "can only have letters") }
  letters_of(text)
}

fn parsed(field: Str, parse: fn() -> Pattern fails pattern.Problem) -> Pattern {
  parse() catch problem { fail invalid(field, problem.reason) }
}

fn compile_outputs(field: Str, usual: Str, alternatives: [Alternative]) -> List<Output> {
  var outputs: List<Output> = [Output { letters: plain_letters("{field}.to", usual), cost: 0 }]
  for at, other in alternatives {
    letters = plain_letters("{field}.alternatives[{at}].to", other.to)
    outputs.push(Output { letters, cost: other.cost })
  }

  outputs
}

fn compile_rule(field: Str, rule: Rule, classes: Classes) -> Rewrite {
  if rule.from.is_empty() { fail invalid("{field}.from", "can't be empty") }
  left = parsed("{field}.left", () => pattern.parse_left(rule.left, classes))
  from = parsed("{field}.from", () => pattern.parse(rule.from, classes))
  right = parsed("{field}.right", () => pattern.parse_right(rule.right, classes))
  outputs = compile_outputs(field, rule.to, rule.alternatives)
  needs = (left.slots + from.slots + right.slots).map(slot => signature_of(slot))
  Rewrite { name: rule.name, left, from, right, outputs, needs }
}

fn compile_suffix(field: Str, suffix: Suffix, classes: Classes) -> Ending {
  if not suffix.forms.all(form => form.starts_with("-") and form.count("-") == 1) {
    fail invalid("{field}.forms", "must each begin with a hyphen, and have no other")
  }

  Ending {
    name: suffix.name,
    forms: suffix.forms.map(form => plain_letters("{field}.forms", form)),
    left: parsed("{field}.left", () => pattern.parse_left(suffix.left, classes)),
    outputs: compile_outputs(field, suffix.to, suffix.alternatives),
  }
}

// Every letter that the text names, by itself or by a class.
fn letter_set(field: Str, text: Str, classes: Classes) -> Set<Char> {
  if text.is_empty() { fail invalid(field, "can't be empty") }
  Set.of(parsed(field, () => pattern.parse(text, classes)).slots.flat_map(slot => slot))
}

fn compile_harmony(field: Str, harmony: Harmony, classes: Classes) -> VowelRule {
  var after = Map<Char, List<Char>>()
  for at, agreement in harmony.agree {
    row = "{field}.agree[{at}]"
    to = plain_letters("{row}.to", agreement.to)
    for letter in letter_set("{row}.after", agreement.after, classes) {
      if after.has(letter) {
        fail invalid("{row}.after", "has a letter that an earlier row has")
      }

      after[letter] = to
    }
  }

  VowelRule {
    name: harmony.name,
    vowels: letter_set("{field}.vowels", harmony.vowels, classes),
    after,
    otherwise: harmony.otherwise.map(text => plain_letters("{field}.otherwise", text)),
  }
}
