import ./samples { ada, bram, cleo }

test "each drop is drawn at its spot, with a count of the others inside" {
  var pane = Window.new([ada(), bram(), cleo()])
  pane.land(:cleo, Spot { column: 0, row: 0 })
  pane.land(:bram, Spot { column: 6, row: 7 })
  pane.land(:ada, Spot { column: 6, row: 7 })
  var page = Page()
  page.draw(pane)
  expect page.lines.size == 11
  expect page.lines[1] == "  | (Cleo){" ".repeat(56)}|"
  expect page.lines[8] == "  |{" ".repeat(55)}(Ada+1) |"
}

test "a long speech is wrapped and indented, and loses no word" {
  text = "pitter patter ".repeat(40)
  var page = Page()
  page.quote([text])
  expect page.lines.last() == ""
  for line in page.lines[..page.lines.size - 1] {
    expect line.starts_with("    p") and line.size <= 76
  }

  printed = page.lines.join(" ")
  expect printed.words().list() == text.words().list()
}
