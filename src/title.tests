// Shows a word as it is, a number after #, and a gap in angle brackets.
fn divided(text: Str, exceptions: [Str] = []) -> Text {
  parts_of(text, word => exceptions.has(word))
    .map(part => match part.kind {
      :word => part.text
      :number => "#{part.text}"
      :gap => "<{part.text}>"
    })
    .join("|")
}

test "a title divides into words, numbers and gaps" {
  expect divided("Mongγol ulus-un teüke (1921).") == "Mongγol|< >|ulus-un|< >|teüke|< (>|#1921|<).>"
  expect divided("3a 1-2 ٣ 007") == "3a|< >|1-2|< >|٣|< >|#007"
  expect divided("") == "" and divided("...") == "<...>"
}

test "only the listed characters make a gap" {
  for gap in " \t\r\n.,;:!?()\"«»/[]“”„…\u{2013}\u{2014}\u{1802}\u{1803}".chars {
    expect divided("a{gap}b") == "a|<{gap}>|b"
  }

  for other in "-'\\\u{a0}\u{202f}\u{180e}\u{b}\u{c}\u{37e}‘’\u{201f}\u{2012}\u{2015}\u{1801}\u{1804}".chars {
    expect divided("a{other}b") == "a{other}b"
  }
}

test "an exception joins words that have only spaces between them" {
  exceptions = ["köke qota"]
  expect divided("KO\u{308}ke  qota nom", exceptions) == "KO\u{308}ke  qota|< >|nom"
  expect divided("köke qota-yin-a nom", exceptions) == "köke qota-yin-a|< >|nom"
  expect divided("köke qotan", exceptions) == "köke|< >|qotan"
  expect divided("köke-yin qota", exceptions) == "köke-yin|< >|qota"
  expect divided("köke\tqota", exceptions) == "köke|<\t>|qota"
  expect divided("köke , qota", exceptions) == "köke|< , >|qota"
}

test "words are joined from the left, and as many as can be" {
  expect divided("a b c", ["a b", "b c"]) == "a b|< >|c"
  expect divided("a b c d e", ["a b", "a b c d", "d e"]) == "a b c d|< >|e"
  expect divided("a b c d", ["a b c e", "b c"]) == "a|< >|b c|< >|d"
  expect divided("a-b c-d-e", ["a-b c-d"]) == "a-b c-d-e"
}

test "an exception joins no number, and no word that it doesn't reach" {
  expect divided("a 1 b", ["a 1", "1 b", "a 1 b"]) == "a|< >|#1|< >|b"
  expect divided("a-b c", ["a"]) == "a-b|< >|c"
  expect divided("a -b", ["a", "a "]) == "a|< >|-b"
  expect divided("a  b", ["a  b"]) == "a|<  >|b"
}

// Nothing of over 500 characters is ever divided.
type HalfTitle = Text where it.char_count() <= 250

test "any text's parts, joined, are that text" (before: HalfTitle, after: HalfTitle) {
  (text, joins) = (before + each("", " ", "  1, ") + after, each(false, true))
  expect parts_of(text, _ => joins).map(part => part.text).join("") == text
}

test "a title has at most 500 characters, and 1 to 50 words and numbers of at most 64" {
  for text in ["1", "ö 1 ".repeat(25), "ö".repeat(64), "nom" + "«".repeat(497)] {
    expect Title.of(text) is not none
  }

  for text in ["", "...", "ö 1 ".repeat(25) + "a", "ö".repeat(65), "1".repeat(65)] {
    expect Title.of(text) is none
  }

  expect Title.of("nom" + " ".repeat(498)) is none
}

expect stems_of("-ö-b--c-") == ["-ö", "-ö-b", "-ö-b-", "-ö-b--c"]
expect stems_of("").is_empty()

expect numbers_in("-07--a1-1a-٣-2\u{202f}3 b-4\u{2013}5-6") == ["07", "2", "3", "6"]
