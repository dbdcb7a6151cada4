test "every submission is found in order, however the blocks fall" {
  count = each(0, 1, block_size - 1, block_size, block_size + 1, 3 * block_size + 2)
  ids = List.filled_by(count, n => n.zero_pad(4))
  var lexicon = Lexicon(1)
  for n, id in ids { lexicon.add(id, [("все", 1 + n % 5), ("н{n}", 6)]) }

  all = lexicon.find("все")
  expect all.size == count and lexicon.find("н").is_empty()
  for n, id in ids {
    expect all[n] == (id[..], 1 + n % 5) and lexicon.find("н{n}") == [(id[..], 6)]
  }
}
