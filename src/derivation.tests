fn Derivation.rewrite(edit self, start: Int, end: Int, to: Str, cost: Cost = 0) {
  @replace(start, end, to.char_list(), :rewrite, "rule", cost)
}

test "steps may shorten and lengthen a word, and each form is kept" {
  var derivation = Derivation("aγula".char_list())
  derivation.rewrite(4, 5, "")
  derivation.rewrite(0, 3, "уу", cost: 2)
  derivation.rewrite(2, 3, "ль", cost: 3)
  expect derivation.forms() == ["aγula", "aγul", "ууl", "ууль"]
  expect derivation.spelling() == "ууль" and derivation.cost() == 5
  expect derivation.uncovered().is_empty()
}

test "a letter is uncovered until a step writes it in Cyrillic" {
  var derivation = Derivation("nоma".char_list())  // The second letter was typed in Cyrillic.
  expect derivation.uncovered() == [0, 1, 2, 3]
  derivation.rewrite(0, 1, "н")
  derivation.rewrite(3, 4, "ā")
  expect derivation.uncovered() == [1, 2, 3]
}
