type Reading = understood(Command) | refused(Misheard)

fn reading(line: [u8]) -> Reading {
  command = parse(line) catch e { return :refused(e) }
  :understood(command)
}

test "in any gap after the verb, an ampersand is as good as an and" (
  names: List<Name>,
  topic: List<Word>,
  parts: Description,
  gap: Size,
) {
  list = names.map(name => name.title()).join(" ")
  lines = [
    "ask {list} them {topic.map(word => word.text()).join(" ")}",
    "Interview: ada about b",
    "who {described(parts)}",
    "nudge {list} to them",
    "and Merge! them down",
  ]

  for line in lines {
    words = line.words().map(word => copy word)
    start = if words[0] == "and" { 2 } else { 1 }
    for at in [start, start + gap % (words.size - start), words.size] {
      front = words[..at].join(" ")
      back = words[at..].join(" ")
      for sign in ["&", " &", "& ", " & "] {
        expect reading("{front}{sign}{back}") == reading("{front} and {back}")
      }
    }
  }
}

test "before the verb, or beside any other verb, an ampersand is only a mark" {
  expect parse(each("& ask ada", "&ask ada")) == :interview([:name(:ada)])
  expect parse("&who saw the sea") == who(:place(:sea))
  expect parse("wait &") == :wait and parse("quit &") == :quit
  expect parse(each("& nudge ada & bram", "& wait", "wait&", "&quit", "look&")) fails :verb
}

test "anywhere in a question or a description, each odd apostrophe is read as ’ is" (
  topic: List<Word>,
  parts: Description,
  gap: Size,
) {
  drawn = ["ask ada {topic.map(word => word.text()).join(" ")}", "who {described(parts)}"]
  var cuts = drawn.map(line => (line, gap % (line.size + 1)))
  for line in ["who wasnt afraid", "ask adas and id about the seas", "ask ada about b+2"] {
    for at in 0..=line.size { cuts.push((line, at)) }
  }

  for (line, at) in cuts {
    for mark in "´‘ʼ`".chars {
      expect reading("{line[..at]}{mark}{line[at..]}") == reading("{line[..at]}’{line[at..]}")
    }
  }
}

// Elsewhere ʼ is a letter, as Unicode has it.
expect parse("wait ʼ") fails :wait
expect parse("nudge ada+2ʼ bram") fails :nudge
