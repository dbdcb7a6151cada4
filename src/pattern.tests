fn classes() -> Classes { Map.of_pairs([("Vowel", "aöu".char_list())]) }

fn follows(context: Str, text: Str) -> Bool {
  parse_left(context, classes()).ends(text.char_list())
}

fn precedes(context: Str, text: Str) -> Bool {
  parse_right(context, classes()).begins(text.char_list())
}

test follows {
  "", ""            => true
  "", "nom"         => true
  "#", ""           => true
  "#", "n"          => false
  "k<Vowel>", "ökö" => true
  "k<Vowel>", "köl" => false
  "k<Vowel>", "ö"   => false
  "#<Vowel>", "a"   => true
  "#<Vowel>", "aa"  => false
  "O\u{308}", "kö"  => true
}

test precedes {
  "#", ""           => true
  "#", "n"          => false
  "<Vowel>γ", "aγu" => true
  "<Vowel>γ", "iγu" => false
  "<Vowel>#", "u"   => true
  "<Vowel>#", "un"  => false
}

test "a mistake in a pattern is refused" {
  expect parse("<vowel>", classes()) fails :unknown_class
  expect parse(each("<Vowel", "Vowel>", "<Vowel>>"), classes()) fails :stray_bracket
  expect parse("#a", classes()) fails :misplaced_edge
  expect parse_left(each("a#", "##"), classes()) fails :misplaced_edge
  expect parse_right(each("#a", "##"), classes()) fails :misplaced_edge
}
