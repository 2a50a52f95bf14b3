expect parse("look") == :look
expect parse(" ? ") == :help

expect parse("dance") fails :verb
expect parse([0xff, 0xfe]) fails :verb
expect parse(each("the", "...")) fails :verb

test "and or a little word may come before any verb" {
  line = each("look", "help", "topics", "nudge a b", "ask ada", "who saw the sea")
  expect parse("{each("and", "the", "and (to) the")} {line}") == parse(line)
}

test "only a question's or a description's verb may have any mark before it or stuck to it" {
  (front, back) = each(("- ", ""), ("and-", ""), ("to's ", ""), ("", ":"), ("", "'s"), ("", "-the"))
  expect parse("{front}ask{back} ada") == :interview([:name(:ada)])
  expect parse("{front}who{back} saw the sea") == who(:place(:sea))
  for verb in ["look", "wait", "help", "topics", "quit", "nudge"] {
    expect parse("{front}{verb}{back} a b") fails :verb
  }
}

test "words that are stuck to the verb follow it, and only a description keeps their endings" {
  expect parse("and-ask-ada's-the") == :interview([:name(:ada)])
  expect parse("ask-ada-b;") == :ask([:name(:ada)], :name(:bram))
  expect parse("and-who-wasn't afraid") == who(:feeling(:fear), is_reversed: true)
}
