import ../samples { story_words }

// The words that name a topic.

expect parse("ask ada about {each("a whale", "the Whale?", "that whale you met")}")
  == :ask([:name(:ada)], :place(:whale))

expect parse("ask ada about the salt") == :ask([:name(:ada)], :place(:sea))
expect parse("ask a fear") == :ask([:name(:ada)], :feeling(:fear))
expect parse("ask a about b") == :ask([:name(:ada)], :name(:bram))
expect parse("ask {each("", "everyone")} about tea") == :ask_everyone(:place(:tea))

test "every place can be asked about by its name" {
  place = each(Place.all)
  expect parse("ask ada about the {place.name}") == :ask([:name(:ada)], :place(place))
}

test "feelings and raindrops have no plurals, and ferns are the dinosaur's" {
  word = each(Feeling.all.map(feeling => feeling.name) + Name.all.map(name => name.name))
  plural = "{word}{each("s", "es")}"
  if plural == "ferns" {
    expect parse("ask ada about {plural}") == :ask([:name(:ada)], :place(:dinosaur))
  } else {
    expect parse("ask ada about {plural}") fails :topic
  }
}

test "a word from a story asks about its place if it names it, and otherwise about no place" {
  for place in Place.all {
    for word in story_words(place) {
      command = parse("ask ada about that {word}") catch :topic { Command.help }
      expect (command is :ask(_, :place(_))) == place.is_named_by(word)
      expect (command == :ask([:name(:ada)], :place(place))) == place.is_named_by(word)
    }
  }
}

test "an everyday word names no place, even if only one story has it" {
  question = each("about your first memory", "what she enjoyed", "about her past", "what came next")
  expect parse("ask {each("ada", "everyone")} {question}") fails :topic
}

expect parse("ask ada about {each("the season", "a teaé", "steam", "b;")}") fails :topic
expect parse("ask ada about b+2") == :ask([:name(:ada)], :name(:bram))
expect parse("ask ada about i+bram") == :ask([:name(:ada)], :name(:bram))

expect parse("ask ada about {each("", "a pizza", "loved")}") fails :topic

// Choosing among them.

expect parse("ask everyone where have you been") fails :topic
expect parse("ask ada when have you felt fear") == :ask([:name(:ada)], :feeling(:fear))

// A place comes before a raindrop, and a raindrop before a feeling.
expect parse("ask ada did you love the sea?") == :ask([:name(:ada)], :place(:sea))
expect parse("ask cleo what did you fear about the church") == :ask([:name(:cleo)], :place(:clock))
expect parse("ask ada did bram love the salt") == :ask([:name(:ada)], :place(:sea))
expect parse("ask everyone did you love the mill") == :ask_everyone(:place(:mill))
expect parse("ask ada do you love eli") == :ask([:name(:ada)], :name(:eli))

// Of two places the first counts, however each is named.
expect parse("ask ada about the frogs and the sea") == :ask([:name(:ada)], :place(:marsh))

// "Where" asks for a life story, unless there's a topic.
expect parse("ask ada {each("where have you been?", "where she came from", "where")}")
  == :interview([:name(:ada)])

expect parse("ask ada where was the queue") == :ask([:name(:ada)], :place(:cloud))
expect parse("ask ada where is b") == :interview([:name(:ada)])
expect parse("ask ada about somewhere") fails :topic

fn Word.topic(self) -> Topic? {
  match self {
    :place(place) => :place(place)
    :thing(thing) => :place(thing.place)
    :name(name) => :name(name)
    :feeling(feeling) => :feeling(feeling)
    :filler(_) | :asks_where => none
  }
}

table rank(topic: Topic) -> Int {
  :place(_)   => 1
  :name(_)    => 2
  :feeling(_) => 3
}

test "a question is about its first place, else raindrop, else feeling" (words: List<Word>) {
  question = "about {words.map(word => word.text()).join(" ")}?"
  if words.filter_map(word => word.topic()).sorted_by(rank).first() is some(topic) {
    expect parse("ask ada {question}") == :ask([:name(:ada)], topic)
    expect parse("ask everyone {question}") == :ask_everyone(topic)
  } else {
    expect parse("ask everyone {question}") fails :topic
    if words.has(:asks_where) {
      expect parse("ask ada {question}") == :interview([:name(:ada)])
    } else {
      expect parse("ask ada {question}") fails :topic
    }
  }
}

// Marks and apostrophes.

expect parse("ask ada did you love the sea; or not") == :ask([:name(:ada)], :place(:sea))
expect parse("ask ada about the whale's view") == :ask([:name(:ada)], :place(:whale))
expect parse("ask ada do you love (Bram+2)") == :ask([:name(:ada)], :name(:bram))

test "any mark beside a word leaves its meaning alone" {
  for mark in marks.chars {
    for word in ["sea", "salt", "bram", "fear", "where"] {
      for question in ["so {word}{mark}", "so {mark}{word}", "so{mark}{word}{mark}then"] {
        expect parse("ask ada {question}") == parse("ask ada so {word}")
      }
    }
  }
}

test "an apostrophe may quote a word or end it, but what follows one names nothing" {
  mark = each(apostrophes.char_list())
  expect parse("ask ada about the sea{mark}s mood") == :ask([:name(:ada)], :place(:sea))
  expect parse("ask ada about {mark}tea{mark};") == :ask([:name(:ada)], :place(:tea))
  expect parse("ask ada where{mark}d you go") == :interview([:name(:ada)])
  expect parse("ask ada about {each("five o{mark}clock", "what we{mark}ll do")}") fails :topic
}
