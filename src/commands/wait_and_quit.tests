import ../afternoon { Afternoon, reply_to }
import ../refusals

expect parse(each("wait", "", " ")) == :wait

test "a remark that begins with quit doesn't draw the curtain" {
  var today = Afternoon(4)
  expect reply_to(edit today, each("quit it, ada", "exit the cloud")) == refusals.quit_alone
  expect today == Afternoon(4)
  expect reply_to(edit today, "Quit!")
    == "You draw the curtain. Behind it, very quietly, the talk goes on."
  expect today.is_over
}

test "a remark that begins with wait lets no time pass" {
  var today = Afternoon(4)
  expect reply_to(edit today, each("wait, what?", "wait 5", "w 2")) == refusals.wait_alone
  expect today == Afternoon(4)
  expect reply_to(edit today, "wait...").starts_with("Hob blows in sideways. Ivy taps on the glass")
}

test "a sign for a number, or a byte that isn't UTF-8, keeps wait and quit from acting" {
  var today = Afternoon(4)
  for line in ["wait ½", "wait ²"] { expect reply_to(edit today, line) == refusals.wait_alone }

  for line in [copy "quit Ⅳ".bytes, concat(["quit ", [0xe9]])] {
    expect reply_to(edit today, line) == refusals.quit_alone
  }

  expect today == Afternoon(4)
}

test "marks beside quit or wait are let pass, and anything more is refused" {
  marked = each("", "!", "...", " -", ", ?")
  more = each(" the", " and", " 0", " é", " ٣", " quit", " wait")
  for verb in ["quit", "exit"] {
    expect parse("{verb}{marked}") == :quit
    expect parse("{verb}{more}") fails :quit
  }

  for verb in ["wait", "w"] {
    expect parse("{verb}{marked}") == :wait
    expect parse("{verb}{more}") fails :wait
  }
}

// Neither can be undone, so the line mustn't be able to mean anything else.
test "a line quits or waits only if its verb is all of its letters and digits" (drawn: Text) {
  signs = "{marks}&{apostrophes} 05xé雨٣".chars.map(c => "{c}")
  for extra in [drawn] + signs + little_words + ["and", "wait", "quit"] {
    for verb in ["quit", "Exit", "WAIT", "w"] {
      for line in ["{verb} {extra}", "{verb}{extra}", "{verb},{extra}!", "{extra} {verb}"] {
        command = parse(line) catch _ { continue }
        said = unicode.split_where(line, c => not unicode.is_letter(c) and not unicode.is_digit(c))
        if command is :quit { expect said.join("").lower_ascii() is "quit" | "exit" }
        if command is :wait { expect said.join("").lower_ascii() is "wait" | "w" }
      }
    }
  }
}

fn expect_refused_beside_verbs(extra: [u8]) {
  for verb in ["quit ", "exit "] { expect parse(concat([verb, extra])) fails :quit }
  for verb in ["wait ", "w "] { expect parse(concat([verb, extra])) fails :wait }
}

test "each of Unicode's signs for a number is refused beside quit or wait" {
  ranges = unicode.category_ranges("N") else panic("N is Unicode's category of numbers")
  for range in ranges.chunks(2) {
    for code in range[0]..=range[1] {
      sign = Char.of(u32(code)) else panic("a number is a character")
      expect_refused_beside_verbs("{sign}")
    }
  }
}

test "any bytes that aren't UTF-8 are refused beside quit or wait" (drawn: List<u8>) {
  for byte in 0x80..=0xff {
    for extra in [drawn + [u8(byte)], concat(["… ", [u8(byte)], "!"])] {
      if extra.utf8() is none { expect_refused_beside_verbs(extra) }
    }
  }
}

// The sign that stands in for such bytes is itself only a mark.
expect parse("wait \u{fffd}") == :wait
