// The helpers here are shared by the tests in commands/, where each subject has a file.

const marks = "!\"#$%()*+,-./:;<=>?@[\\]^_\{|}~“”«»…—¿"
const apostrophes = "'’´‘ʼ`"

// Tries each mark in each gap between the words, and at both ends.
fn expect_marks_read_as_spaces(words: [Text]) {
  plain = parse(words.join(" "))
  for mark in marks.chars {
    for at in 0..=words.size {
      for gap in ["{mark}", "{mark} ", " {mark}", " {mark} "] {
        expect parse("{words[..at].join(" ")}{gap}{words[at..].join(" ")}") == plain
      }
    }
  }
}

// A word of a question, whose meaning is known without parsing it.
type Word =
  | place(Place)
  | thing(Thing)
  | name(Name)
  | feeling(Feeling)
  | filler(Filler)
  | asks_where

type Filler = did | you | have | came | enjoyed | when | past | first | last | time | kind | fright

table Thing | place: Place {
  salt      | :sea
  church    | :clock
  frogs     | :marsh
  lightning | :storm
  queue     | :cloud
}

fn Word.text(self) -> Text {
  match self {
    :place(place) => "the {place.name}"
    :thing(thing) => "the {thing.name}"
    :name(name) => name.title()
    :feeling(feeling) => feeling.name
    :filler(filler) => filler.name
    :asks_where => "Where"
  }
}

fn who(experience: Experience, is_reversed: Bool = false) -> Command {
  :who([Part { experience, is_reversed }])
}

type Description = List<Part> where it.size > 0

// Puts a description into words, with the given word for love.
fn described(parts: [Part], love: Str = "loved") -> Text {
  phrases = parts.map(part => {
    deed: Text = match part.experience {
      :place(place) => "saw the {place.name}"
      :feeling(feeling) => feeling.name
      :feeling_at(feeling, place) => "{feeling.name} the {place.name}"
      :compared(_, _, _) => Part { ..part, is_reversed: false }.echo()
    }

    "{if part.is_reversed { "never" } else { "once" }} {deed.replace("love", love)}"
  })

  phrases.join(" and ")
}

type Reading = understood(Command) | refused(Misheard)

fn reading(line: [u8]) -> Reading {
  command = parse(line) catch e { return :refused(e) }
  :understood(command)
}

// Verbs.

expect parse("look") == :look
expect parse(" ? ") == :help

expect parse("dance") fails :verb
expect parse([0xff, 0xfe]) fails :verb
expect parse(each("the", "...")) fails :verb

test "and or a little word may come before any verb" {
  line = each("look", "help", "topics", "nudge a b", "ask ada", "who saw the sea")
  expect parse("{each("and", "the", "and (to) the")} {line}") == parse(line)
}

test "only a question's or a description's verb may have any mark before it or stuck to it" {
  (front, back) = each(("- ", ""), ("and-", ""), ("to's ", ""), ("", ":"), ("", "'s"), ("", "-the"))
  expect parse("{front}ask{back} ada") == :interview([:name(:ada)])
  expect parse("{front}who{back} saw the sea") == who(:place(:sea))
  for verb in ["look", "wait", "help", "topics", "quit", "nudge"] {
    expect parse("{front}{verb}{back} a b") fails :verb
  }
}

test "words that are stuck to the verb follow it, and only a description keeps their endings" {
  expect parse("and-ask-ada's-the") == :interview([:name(:ada)])
  expect parse("ask-ada-b;") == :ask([:name(:ada)], :name(:bram))
  expect parse("and-who-wasn't afraid") == who(:feeling(:fear), is_reversed: true)
}

// Ampersands and apostrophes, which several commands read alike.

test "in any gap after the verb, an ampersand is as good as an and" (
  names: List<Name>,
  topic: List<Word>,
  parts: Description,
  gap: Size,
) {
  list = names.map(name => name.title()).join(" ")
  lines = [
    "ask {list} them {topic.map(word => word.text()).join(" ")}",
    "Interview: ada about b",
    "who {described(parts)}",
    "nudge {list} to them",
    "and Merge! them down",
  ]

  for line in lines {
    words = line.words().map(word => copy word)
    start = if words[0] == "and" { 2 } else { 1 }
    for at in [start, start + gap % (words.size - start), words.size] {
      front = words[..at].join(" ")
      back = words[at..].join(" ")
      for sign in ["&", " &", "& ", " & "] {
        expect reading("{front}{sign}{back}") == reading("{front} and {back}")
      }
    }
  }
}

test "before the verb, or beside any other verb, an ampersand is only a mark" {
  expect parse(each("& ask ada", "&ask ada")) == :interview([:name(:ada)])
  expect parse("&who saw the sea") == who(:place(:sea))
  expect parse("wait &") == :wait and parse("quit &") == :quit
  expect parse(each("& nudge ada & bram", "& wait", "wait&", "&quit", "look&")) fails :verb
}

test "anywhere in a question or a description, each odd apostrophe is read as ’ is" (
  topic: List<Word>,
  parts: Description,
  gap: Size,
) {
  drawn = ["ask ada {topic.map(word => word.text()).join(" ")}", "who {described(parts)}"]
  var cuts = drawn.map(line => (line, gap % (line.size + 1)))
  for line in ["who wasnt afraid", "ask adas and id about the seas", "ask ada about b+2"] {
    for at in 0..=line.size { cuts.push((line, at)) }
  }

  for (line, at) in cuts {
    for mark in "´‘ʼ`".chars {
      expect reading("{line[..at]}{mark}{line[at..]}") == reading("{line[..at]}’{line[at..]}")
    }
  }
}

// Elsewhere ʼ is a letter, as Unicode has it.
expect parse("wait ʼ") fails :wait
expect parse("nudge ada+2ʼ bram") fails :nudge
