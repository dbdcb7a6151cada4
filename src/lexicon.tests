import ./samples { long_ago }
import ./state { Submission }

test "every submission is found in order, however the blocks fall" {
  count = each(0, 1, block_size - 1, block_size, block_size + 1, 3 * block_size + 2)
  ids = List.filled_by(count, n => n.zero_pad(4))
  var lexicon = Lexicon(1)
  for n, id in ids {
    lexicon.add(id, Terms { text: id }, _ => [("все", 1 + n % 5), ("н{n}", 6)])
  }

  all = lexicon.find("все")
  expect all.size == count and lexicon.find("н").is_empty()
  for n, id in ids {
    expect all[n] == (id, 1 + n % 5) and lexicon.find("н{n}") == [(id, 6)]
  }
}

test "a word is spelled once, however it's typed and wherever it's used" {
  var lexicon = Lexicon(1)
  lexicon.add("1", Terms { words: ["köke"] }, _ => [("хөх", 2)])
  again = Terms<Text> { text: "KO\u{308}KE", stems: ["Köke"] }
  lexicon.add("2", again, _ => panic("it was spelled again"))
  expect lexicon.find("хөх") == [("2", 2)]
  expect lexicon.find_words(["хөх"])
    == [("1", [some(Match { stem: false, rank: 2 })]), ("2", [some(Match { stem: true, rank: 2 })])]
}

test "a copy of a lexicon doesn't change the one that it came from" {
  var first = Lexicon(1)
  first.add("1", Terms { text: "a" }, _ => [("а", 1)])
  var second = copy first
  second.add("2", Terms { text: "b" }, _ => [("б", 1)])
  first.add("3", Terms { text: "b" }, _ => [("в", 1)])
  expect first.find("б").is_empty() and first.find("в") == [("3", 1)]
  expect second.find("б") == [("2", 1)] and second.find("в").is_empty()
}

test "a submission's best match is by a whole word if it can be, and then by the lowest rank" {
  var lexicon = Lexicon(1)
  terms = Terms<Text> { text: "a", words: ["a", "b"], stems: ["c"], numbers: ["07"] }
  lexicon.add("1", terms, word => match word {
    "a" => [("хот айл", 2), ("хот", 3), ("ус", 5)]
    "b" => [("ус", 4)]
    else => [("ус", 1), ("ном", 6)]
  })

  shown = lexicon.find_words(["хот", "айл", "ус", "ном", "07", "7"])[0].1
    .map(found => found.map(it => "{it.rank}{if it.stem { " by stem" } else { "" }}") else "none")
  expect shown == ["2", "2", "4", "6 by stem", "1", "none"]
  expect lexicon.find_words(["7", "гэр"]).is_empty()
  expect lexicon.find("хот") == [("1", 3)] and lexicon.find("айл").is_empty()
}

test "a round of work ends with the title that uses it up" {
  var state = State {}, lexicon = Lexicon(0)
  for id, text in ["a b-c", "a a", "b", "d e f g h", "i"] {
    state.submissions.insert("{id}", Submission { text, submitted: long_ago, is_title: true })
    state.documents.put("{id}", "MS 1")
  }

  for (missing, words) in [(4, 3), (1, 8), (0, 9)] {
    lexicon.add_missing(state, Speller(state), 4)
    expect lexicon.missing_count(state) == missing and lexicon.word_count() == words
  }
}
