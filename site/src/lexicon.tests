expect words.size > 4500
expect ["canal", "barge", "water", "locks", "gates"].all(text => words.has(known(text)))
expect not words.has(known("aaaaa"))

test "the list is in order, with no word twice" {
  for i in 1..words.size { expect words[i - 1].text() < words[i].text() }
}

test "the list has just the words of words.txt" {
  expect words.map(word => word.text()).join(" ") == source.trim().replace("\n", " ").upper_ascii()
}
