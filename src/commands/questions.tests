import ../samples { Spelling }

// Who is asked.

expect parse("Ask Ada.") == :interview([:name(:ada)])
expect parse("ask (Bram+2)") == :interview([:name(:bram)])

expect parse("ask") fails :ask
expect parse("ask adam") fails :ask

test "every raindrop answers to its name, its initial and its label on the window" {
  name = each(Name.all)
  for word in Spelling.all.map(spelling => spelling.of(name)) {
    expect parse("ask {word}") == :interview([:name(name)])
    expect parse("interview {word} about tea") == :ask([:name(name)], :place(:tea))
  }
}

// Names straight after the verb are all asked, as far as the last that follows an "and".
expect parse("ask {each("ada, bram and cleo", "a and b and c", "ada bram and cleo:", "a+b and c")}")
  == :interview([:name(:ada), :name(:bram), :name(:cleo)])

expect parse("interview a and b, c and d where")
  == :interview([:name(:ada), :name(:bram), :name(:cleo), :name(:dot)])

expect parse("ask ada and bram {each("cleo", "c", "about c", "about cleo and dot")}")
  == :ask([:name(:ada), :name(:bram)], :name(:cleo))

expect parse("ask bram and cleo a question about tea")
  == :ask([:name(:bram), :name(:cleo)], :place(:tea))

expect parse(each("ask ada and", "and ask ada", "ask and ada")) == :interview([:name(:ada)])
expect parse(each("ask ada bram and", "ask and ada bram")) == :ask([:name(:ada)], :name(:bram))
expect parse("ask {each("about", "everyone and")} ada and bram") == :ask_everyone(:name(:ada))
expect parse("ask adam and bram") fails :ask

test "the topic is found wherever it stands after those who are asked" {
  asked = each("ada", "them", "a, b and them", "a+b—and—c", "everyone")
  gap = each(" ", "—", " and ", ":the:")
  for at in 0..4 {
    var words = List.filled(4, copy "so")
    words[at] = "salt"
    line = "and ask {asked}{gap}{words.join(gap)}"
    plain = parse("ask {asked} about the sea")
    expect parse("and ask {asked} {words.join(gap)}") == plain
    if gap == " and " and asked != "everyone" {
      expect parse(line) fails :ask
    } else {
      expect parse(line) == plain
    }
  }
}

// "Them" goes wherever a name is asked or nudged, but is never a topic.
expect parse("ask {each("them", "Them?", "them: where to?")}") == :interview([:them])
expect parse("ask dot and them") == :interview([:name(:dot), :them])
expect parse("ask a, them and b c") == :ask([:name(:ada), :them, :name(:bram)], :name(:cleo))
expect parse("ask them dot") == :ask([:them], :name(:dot))
expect parse("ask dot do you love them") == :ask([:name(:dot)], :feeling(:love))

expect parse(
  "ask {each("dot", "dot about", "about", "everyone about", "them about")} them"
) fails :topic

// Slips.

// A slip is refused before a missing topic is.
expect parse("ask them and brm") fails :ask

// Any word can be a slip, even a topic.
expect parse("ask ada and {each("the", "I'd like", "everyone about")} tea") fails :ask
expect parse(each("ask ada tea and a whale", "ask and ada and brm about tea")) fails :ask

// Only the first word that isn't a name can be one, and only beside an "and".
expect parse("ask ada {each("brm", "brm, cleo and dot", "brm and clo", "did you and bram")} tea")
  == :ask([:name(:ada)], :place(:tea))

expect parse("ask ada tea and") == :ask([:name(:ada)], :place(:tea))
expect parse("ask and everyone about tea") == :ask_everyone(:place(:tea))

type ShortList = List<(Name, Spelling)> where 1 <= it.size <= 26

test "a list is asked whole, and refused if a name beside an and is mistyped" (
  named: ShortList,
  them_at: Size,
) {
  var parties = named.map(((name, _)) => Party.name(name))
  var words = named.map(((name, spelling)) => spelling.of(name))
  parties.insert(them_at % (named.size + 1), :them)
  words.insert(them_at % (named.size + 1), "them")
  for link in [" and ", ", AND to ", "—and—"] {
    expect parse("ask {words.join(link)} about tea") == :ask(parties, :place(:tea))
    for at in 1..words.size {
      front = words[..at].join(", ")
      back = words[at..].join(link)
      for list in ["{front}{link}brm", "{front}{link}brm, {back}", "{front}, brm{link}{back}"] {
        for topic in ["", "about tea", "about pizza", "where"] {
          expect parse("ask {list} {topic}") fails :ask
        }
      }
    }
  }
}

// Marks and apostrophes.

test "a mark in any gap of a question is as good as a space" {
  who = each("Ada", "b", "(Cleo+2)", "everyone", "about")
  words: List<Text> = ["ask", who, "the", each("sea", "salt", "Dot", "fear"), "then"]
  expect_marks_read_as_spaces(words)
}

test "whoever is asked may have an ending, but the start of a contraction is no initial" {
  mark = each(apostrophes.char_list())
  expect parse("ask Ada{mark}s drop about tea") == :ask([:name(:ada)], :place(:tea))
  expect parse("ask everyone{mark}s opinion of tea") == :ask_everyone(:place(:tea))
  expect parse("ask I{mark}d like to hear about tea") fails :ask
  expect parse("ask {each("ada about ", "ada:")}o{mark}clock") fails :topic
}
