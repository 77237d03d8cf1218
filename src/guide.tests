test "no line of the guide runs into the edge of the screen" {
  for line in draw().text().lines() { expect line.char_count() < page.width }
}

test "every entry of the guide fits above the keys" {
  expect entries.sum(entry => max(entry.lines.size, 1)) < page.height
}

test "the guide explains holding, its price and the warning, above its keys" {
  text = draw().text()
  expect text.contains(each("H  High ground", "90 minutes", "costs 50", "1 per 2 min", "WARNING"))
  expect text.lines()[23].trim() == "enter go on  q quit"
}

test "the guide gives the key that takes a message back" {
  expect draw().text().contains("u  Takes back your latest message")
}
