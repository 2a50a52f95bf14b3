import ../samples { Spelling }

expect parse("nudge a b") == :merge([:name(:ada), :name(:bram)])

expect parse("nudge Ada,Zed and Cleo into Bram!")
  == :merge([:name(:ada), :name(:zed), :name(:cleo), :name(:bram)])

expect parse("nudge ada {each("down", "to the sill", "down to the sill")}")
  == :send_down(:name(:ada))

expect parse("{each("nudge", "merge")} them") == :merge([:them])
expect parse("nudge ada to them") == :merge([:name(:ada), :them])
expect parse("nudge them {each("down", "to the sill")}") == :send_down(:them)

expect parse("nudge ada") fails :nudge
expect parse("nudge ada bram nobody") fails :nudge
expect parse("nudge nobody down") fails :nudge
expect parse("nudge ada w/ bram") fails :nudge  // That isn't Wren.

expect parse("nudge {each("them+ada", "them all", "them and ada down", "theme")}") fails :nudge

// A nudge can't be undone, so it mustn't go ahead with only some of those that the player named.
test "a nudge takes everyone that it names, or is refused" (
  first: (Name, Spelling),
  second: (Name, Spelling),
  others: List<(Name, Spelling)>,
) {
  set_time_limit(120s)  // It tries every mark in every gap, so a long list is slow.
  named = [first, second] + others
  names = named.map(((name, _)) => Party.name(name))
  words = named.map(((name, spelling)) => spelling.of(name))
  expect parse("nudge {words.join(" ")}") == :merge(names)
  for mark in "{marks}&{apostrophes}".chars {
    for at in 1..words.size {
      line = "nudge {words[..at].join(" ")}{mark}{words[at..].join(" ")}"
      merge = parse(line) catch :nudge { continue }
      expect merge == :merge(names)
    }

    expect parse("nudge {words[0]}{mark}{words[1]} down") fails :nudge
  }
}

test "a nudge is refused for a second joining word, wherever it stands, unless it goes down" (
  pair: (Name, Name),
  others: List<Name>,
  joinings: List<(u8, u8)>,
) {
  forms: List<Text> = ["to", "into", "toward", "towards", "with", "TO the", "(with),", "and into"]
  names = [pair.0, pair.1] + others
  nudges: List<(List<Text>, Command)> = [
    (names.map(name => name.title()), :merge(names.map(name => Party.name(name)))),
    (["them"], :merge([:them])),
    (["them", "down"], :send_down(:them)),
    ([pair.0.title(), "down", "sill"], :send_down(:name(pair.0))),
  ]

  for (rest, meant) in nudges {
    for verb in ["nudge", "merge"] {
      var words = [copy verb] + rest
      for earlier, (form, gap) in joinings {
        words.insert(gap % (words.size + 1), forms[form % forms.size])
        if earlier == 0 or meant is :send_down(_) {
          expect parse(words.join(" ")) == meant
        } else {
          expect parse(words.join(" ")) fails :several_nudges
        }
      }
    }
  }
}
