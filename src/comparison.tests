import ./samples { spelled }

const book = `
  {"rules":[
    {"name":"t","from":"t","to":"т","alternatives":[{"to":"д","cost":3}]},
    {"name":"o","from":"o","to":"о","alternatives":[{"to":"у","cost":1}]},
    {"name":"m","from":"m","to":"м"}]}
  `

fn describe(branch: Branch?) -> Text {
  side = branch else return "nothing"
  step = side.step.map(it => "by {it.rule}") else "ends"
  "{side.rank}.{side.spelling} {step}"
}

// What happens to the example tom = том, when one piece of the rulebook is replaced.
fn effect(piece: Str, replacement: Str) -> Text {
  after = spelled(book.replace(piece, replacement), "tom")
  difference = compare(spelled(book, "tom"), after, "Том") else return "none"
  parted = difference.parted else return "{difference.verdict}"
  "{difference.verdict} at {parted.form}: {describe(parted.before)}, {describe(parted.after)}"
}

test effect {
  `"to":"м"`, `"to":"м","note":"n"` => "none"
  `"to":"м"`, `"to":"н"`            => "broken at тоm: 1.том by m, 1.тон by m"
  `"from":"m"`, `"from":"x"`        => "broken at тоm: 1.том by m, 1.тоm ends"
  `"name":"m"`, `"name":"em"`       => "rederived at тоm: 1.том by m, 1.том by em"
  `"to":"у"`, `"to":"ү"`            => "respelled at тom: 2.тум by o, 2.түм by o"
  `"cost":1`, `"cost":5`            => "respelled at тom: 2.тум by o, 3.тум by o"
}

test "a reading that's gone or new parts at the rule that was edited, whatever took its rank" {
  expect effect(`{"to":"у","cost":1}`, "") == "respelled at тom: 2.тум by o, 1.том by o"
  expect effect(`"to":"м"`, `"to":"м","alternatives":[{"to":"н","cost":2}]`)
    == "respelled at тоm: 1.том by m, 3.тон by m"
}

fn parting_between(before: Spellings, after: Spellings) -> Text {
  parted = compare(before, after, "том")?.parted else return "none"
  "{parted.form}: {describe(parted.before)}, {describe(parted.after)}"
}

test "a reading that harmony merges with a better one parts at that harmony rule" {
  harmony = `"harmony":[{"name":"h","vowels":"у","agree":[{"after":"т","to":"о"}]}],"rules"`
  (apart, merged) = (spelled(book, "tom"), spelled(book.replace(`"rules"`, harmony), "tom"))
  expect parting_between(apart, merged) == "тум: 2.тум ends, 1.том by h"
  expect parting_between(merged, apart) == "тум: 1.том by h, 2.тум ends"
}

test "an exception that agrees with the rules parts from them at its own step" {
  by_rules = spelled(book, "tom")
  excepted = spelled(book, "tom", [("tom", "том")])
  expect parting_between(by_rules, excepted) == "tom: 1.том by t, 1.том by exception"
  expect parting_between(excepted, by_rules) == "tom: 1.том by exception, 1.том by t"
}

test "a reading with another spelling is shown ahead of a better one that only has other steps" {
  rule = `"name":"o","from":"o","to":"о","alternatives":[{"to":"у"`
  renamed = rule.replace(`"name":"o"`, `"name":"oh"`)
  expect effect(rule, renamed) == "rederived at тom: 1.том by o, 1.том by oh"
  expect effect(rule, renamed.replace("у", "ү")) == "respelled at тom: 2.тум by o, 2.түм by oh"
}

test "a spelling whose marks changed counts as another spelling" {
  earlier = `{"rules":[{"name":"t","from":"t","to":"т","alternatives":[{"to":""}]}]}`
  later = `
    {"rules":[{"name":"te","from":"t","to":"т","alternatives":[{"to":""}]},
      {"name":"o","from":"о","to":"о","left":"#"}]}
    `
  word = "tо"  // The second letter was typed in Cyrillic.
  difference = compare(spelled(earlier, word), spelled(later, word), "то") else panic("no change")
  expect difference.verdict == :respelled
  expect describe(difference.parted?.after) == "2.о by te"
}

test "an example is fixed when its spelling comes first with every letter covered" {
  difference = compare(spelled(`{}`, "tom"), spelled(book, "tom"), "том") else panic("no change")
  expect difference.verdict == :fixed
  expect difference.before == Outcome {
    best: "tom",
    marked: "[t][o][m]",
    expected_rank: none,
    candidates: 1,
    cut_short: false,
  }

  expect difference.after
    == Outcome { best: "том", marked: "том", expected_rank: 1, candidates: 4, cut_short: false }
  expect not passes(spelled(book, "том"), "том")
}

test "a list that's only cut short, or that's emptied, has changed too" {
  whole = spelled(book, "tom")
  cut = compare(whole, Spellings { ..whole, is_cut_short: true }, "том") else panic("no change")
  expect cut.verdict == :respelled and cut.parted is none

  emptied = compare(whole, whole.limited_to(0), "том") else panic("no change")
  expect emptied.verdict == :broken and describe(emptied.parted?.after) == "nothing"
  expect emptied.after.best is none and emptied.after.marked is none
}

test "of a gone and a new reading at one rank, the new is taken if only its list is cut short" {
  (was_cut, is_cut) = (each(false, true), each(false, true))
  edited = book
    .replace(`"to":"м"`, `"to":"м","alternatives":[{"to":"н","cost":1}]`)
    .replace(`{"to":"у","cost":1}`, "")
  before = Spellings { ..spelled(book, "tom"), is_cut_short: was_cut }
  after = Spellings { ..spelled(edited, "tom"), is_cut_short: is_cut }
  expect parting_between(before, after)
    == if is_cut and not was_cut {
      "тоm: 1.том by m, 2.тон by m"
    } else {
      "тom: 2.тум by o, 2.тон by o"
    }
}

test "tied readings that only change places are set beside each other" {
  tied = `
    {"rules":[{"name":"t","from":"t","to":"т","alternatives":[{"to":"д","cost":0}]},
      {"name":"o","from":"o","to":"ö","alternatives":[{"to":"о","cost":0},{"to":"у","cost":0}]}]}
    `
  edited = tied.replace(`"ö","alternatives":[{"to":"о"`, `"о","alternatives":[{"to":"ö"`)
  expect parting_between(spelled(tied, "to"), spelled(edited, "to")) == "to: 2.ту by t, 2.до by t"
}
