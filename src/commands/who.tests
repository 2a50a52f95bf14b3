expect parse("who {each("felt love", "loves", "loved", "likes pizza")}") == who(:feeling(:love))

expect parse("who {each("fear", "fears", "feared", "is afraid", "took fright")}")
  == who(:feeling(:fear))

expect parse("who {each("knows boredom", "got bored")}") == who(:feeling(:boredom))
expect parse("ask ada {each("loves", "fears", "feared", "afraid", "fright", "bored")}") fails :topic
expect parse("who agree{each("", "s", "d")} with Ada's drop") == who(:compared(:agreed, :ada, none))

expect parse("who on frogs disagree{each("", "s", "d")} with (Fern+2)")
  == who(:compared(:disagreed, :fern, :marsh))

// Of two of a kind the first counts.
expect parse("who feared or loved the frogs or the sea") == who(:feeling_at(:fear, :marsh))
expect parse("who disagrees or agrees with bram or ada") == who(:compared(:disagreed, :bram, none))

// An initial is just another word.
expect parse("who saw a crow") == who(:place(:crow))
expect parse("who agrees with a drop such as bram") == who(:compared(:agreed, :bram, none))

expect parse(each("Who's afraid?", "and who is afraid", "“who” is afraid")) == who(:feeling(:fear))
expect parse(each("whoever loved the sea", "so who loved the sea")) fails :verb

test "a negative reverses its own part, once" {
  negative = each("not", "Never", "wasn't", "ISN’T", "(didn't)", "n't", "not never", "ain't never")
  reversed = Part { experience: :feeling(:fear), is_reversed: true }
  sea = Part { experience: :place(:sea) }
  expect parse("who {negative} afraid but at sea") == :who([reversed, sea])
  expect parse("who was at sea and afraid {negative}") == :who([sea, reversed])
}

expect parse("who {each("wasnt", "knot", "nevertheless", "no")} afraid") == who(:feeling(:fear))

test "a part that isn't one of the five kinds refuses the line" {
  part = each(
    "",
    "the",
    "never",
    "ate pizza",
    "is ada",
    "loves ada",
    "met ada at sea",
    "loved the sea like ada",
    "agrees",
    "agrees with a",
    "agrees with a drop like bram",
    "agrees about the sea",
    "agrees about fear",
    "agrees with ada about fear",
    "disagrees with ada about fear of the sea",
  )
  expect parse("who {part}") fails :who
  expect parse("who loved the sea and {part}") fails :who
  expect parse("who {part} but loved the sea") fails :who
}

test "a mark in any gap of a description is as good as a space" {
  words: List<Text> = ["who", "didn't", "love", "the", "sea", "but", "agrees", "with", "Ada"]
  expect_marks_read_as_spaces(words)
}

expect parse("who agrees with them") fails :who

test "any text after who is a description, or is refused as one" (drawn: Text) {
  command = parse("who {drawn}") catch :who { return }
  expect command is :who(parts) and parts.size > 0
}

// Opinion words.

const likings: List<Text> = [
  "like", "likes", "liked", "enjoy", "enjoys", "enjoyed", "adore", "adores", "adored",
]

const denials: List<Text> = [
  "hate", "hates", "hated", "dislike", "dislikes", "disliked", "neither", "nor",
]

test "any description means the same with any word for love" (parts: Description) {
  for love in likings + ["love", "loves", "loved"] {
    expect parse("who {described(parts, love)}") == :who(parts)
  }
}

test "hate, dislike, neither or nor refuses any description, wherever it stands" (
  parts: Description,
  gap: Size,
) {
  words = described(parts).words().map(word => copy word)
  for at in [0, gap % words.size, words.size] {
    for denial in denials {
      for typed in [" {denial} ", "—{denial.upper_ascii()};", " '{denial}', "] {
        expect parse("who {words[..at].join(" ")}{typed}{words[at..].join(" ")}") fails :who
      }
    }
  }
}

test "a question passes over the opinion words that only who knows" {
  word = each(likings + denials)
  expect parse("ask ada about {word}") fails :topic
  expect parse("ask ada about {word} the sea") == :ask([:name(:ada)], :place(:sea))
}

// Other opinion words are passed over.
expect parse("who {each("loathed", "hating", "liking", "unlike", "north")} the sea")
  == who(:place(:sea))
