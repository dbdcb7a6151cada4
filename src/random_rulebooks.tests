// Rulebooks for model.tests and parting.tests. They use so few letters that their rules often meet.
import random
import ./rulebook { Agreement, Alternative, Harmony, Rule, Rulebook, Suffix }
import ./samples { draw }

pub const outputs = "а|б|э|а|б|a|b||аб|ba|й|ö"
const left_contexts = "||||#|a|б|<v>|#<v>|<v>b|й"

pub fn random_alternatives(edit rng: random.Rng) -> List<Alternative> {
  List.filled_by(rng.below(3), _ => Alternative { to: draw(edit rng, outputs), cost: rng.below(3) })
}

pub fn random_rulebook(edit rng: random.Rng) -> Rulebook {
  rules = List.filled_by(rng.below(4), at => Rule {
    name: "rule {at}",
    from: draw(edit rng, "a|b|a|b|<v>|ab|b<v>|а|ö"),
    to: draw(edit rng, outputs),
    left: draw(edit rng, left_contexts),
    right: draw(edit rng, "||||#|b|<v>|<v>#"),
    alternatives: random_alternatives(edit rng),
  })

  suffixes = List.filled_by(rng.below(4), at => Suffix {
    name: "suffix {at}",
    forms: [draw(edit rng, "-a|-b"), draw(edit rng, "-a|-ab|-ö")],
    to: draw(edit rng, outputs),
    left: draw(edit rng, left_contexts),
    alternatives: random_alternatives(edit rng),
  })

  harmony = List.filled_by(rng.below(3), at => Harmony {
    name: "harmony {at}",
    vowels: draw(edit rng, "аэ|a|э"),
    agree: [
      Agreement { after: "а", to: draw(edit rng, outputs) },
      Agreement { after: "эb", to: "э" },
    ],
    otherwise: if rng.below(2) == 0 { none } else { some(draw(edit rng, outputs)) },
  })

  Rulebook { classes: Map.of_pairs([("v", "aа")]), rules, suffixes, harmony }
}
