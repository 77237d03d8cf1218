test "no line of the guide runs into the edge of the screen" {
  for line in draw().text().lines() { expect line.char_count() < page.width }
}
