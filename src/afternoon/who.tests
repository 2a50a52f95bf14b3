import ../refusals

// Finding raindrops.

test "who echoes the description, and lists those who fit it" {
  var afternoon = Afternoon(4)
  cases: List<(Text, Text)> = [
    ("loved the salt?", "loved the sea, and find Bram, Cleo, Eli, Fern and Gus"),
    ("turned a mill wheel", "turned a mill wheel, and find Ada and Cleo"),
    ("was never afraid", "never took fright, and find Fern"),
    (
      "bounced off a crow but wasn't bored",
      "bounced off a crow and never got bored, and find nobody",
    ),
    (
      "loved the sea and the cloud",
      "loved the sea and crossed the hills in a long grey cloud, and find Bram, Cleo and Fern",
    ),
    ("was bored by the clouds", "got bored of the cloud, and find Ada, Bram, Dot and Fern"),
    ("agrees with ada", "agreed with Ada, and find Bram, Dot and Fern"),
    ("disagrees with Ada?", "disagreed with Ada, and find Bram, Cleo, Eli, Fern and Gus"),
    (
      "agrees with bram but never disagrees with bram",
      "agreed with Bram and never disagreed with Bram, and find Dot, Eli, Fern and Gus",
    ),
    (
      "agreed with cleo about the sea",
      "agreed with Cleo about the sea, and find Bram, Eli, Fern and Gus",
    ),
  ]

  for (description, report) in cases {
    expect afternoon.say("Who {description}") == "You look for those who {report}."
  }
}

test "who may have marks or an ending stuck to it" {
  var afternoon = Afternoon(4)
  expect afternoon.say("Who's afraid?")
    == "You look for those who took fright, and find Ada, Bram, Cleo, Dot, Eli and Gus."
  expect afternoon.say("&who—agrees with ada")
    == "You look for those who agreed with Ada, and find Bram, Dot and Fern."
}

test "who finds a raindrop inside a merged drop, and says who would come with it" {
  var afternoon = Afternoon(4)
  _ = afternoon.say("nudge ada bram cleo")
  expect afternoon.say("who loved the sea and never got bored")
    == "You look for those who loved the sea and never got bored, and find Cleo. "
      + "A nudge would bring Ada and Bram too."
}

test "a description may name a raindrop on the sill, but not one overhead" {
  var afternoon = Afternoon(4)
  _ = afternoon.say("nudge ada down")
  expect afternoon.say("who disagreed with ada {each("", "or zed")} about the mill")
    == "You look for those who disagreed with Ada about the mill, and find Cleo."
  expect afternoon.say("who saw a comet and never agreed with zed but agrees with hob")
    == refusals.overhead("Zed")
  expect afternoon.say("who agrees with zed and pizza") == refusals.who_what
}

test "to like, enjoy or adore is to love, but only after who" {
  var afternoon = Afternoon(4)
  expect afternoon.say("who didn't like the sea")
    == "You look for those who never loved the sea, and find Ada and Dot."
  expect afternoon.say("who enjoyed the sea")
    == "You look for those who loved the sea, and find Bram, Cleo, Eli, Fern and Gus."
  expect afternoon.say("who adores the church")
    == "You look for those who loved the clock, and find Cleo."
  expect afternoon.say("ask ada what did you like?") == refusals.no_topic
}

test "like is always love, and an opinion word that who doesn't know is passed over" {
  var afternoon = Afternoon(4)
  expect afternoon.say("who agrees with a drop like bram") == refusals.who_what
  expect afternoon.say("who loathed the sea")
    == "You look for those who rose from the sea, and find Ada, Bram, Cleo, Eli, Fern and Gus."
}

test "who doesn't find those who loved what was hated, and them stays as it was" {
  var afternoon = Afternoon(4)
  _ = afternoon.say("who remembers the mill")
  line = each(
    "who hated the sea",
    "who loved neither the sea nor the cloud",
    "who agrees with zed but dislikes the sea",
  )
  expect afternoon.say(line) == refusals.who_what
  expect afternoon.say("ask them about the mill")
    == "Ada: I once turned a mill wheel, and dared not look down. "
      + "Cleo: I once turned a mill wheel, and took pride in the bread."
}

test "no kind of apostrophe loses a not" {
  var afternoon = Afternoon(4)
  expect afternoon.say("who didn{each("´", "‘", "ʼ")}t love the sea")
    == "You look for those who never loved the sea, and find Ada and Dot."
  expect afternoon.say("who wasn`t afraid")
    == "You look for those who never took fright, and find Fern."
  expect afternoon.say("ask ada about ‘the sea’") == "I rose from the sea, and found it repetitive."
}

test "a ´ that arrives as Latin-1 is no apostrophe" {
  var afternoon = Afternoon(4)
  expect afternoon.say(concat(["who didn", [0xb4], "t love the sea"]))
    == "You look for those who loved the sea, and find Bram, Cleo, Eli, Fern and Gus."
}

// A plain model of one part of a description, whose meaning is known without parsing it.
data Clue { typed: Text, echo: Text, fitting: List<Name> }

fn Afternoon.draw_clue(self, edit rng: random.Rng) -> Clue {
  landed = @window.raindrops.filter(raindrop => @window.position(raindrop.name) != :sky)
  other = landed[rng.below(landed.size)]
  place = landed[rng.below(landed.size)].memories.keys()[rng.below(4)]
  feeling = Feeling.all[rng.below(Feeling.all.size)]
  is_alike = rng.below(2) == 0
  is_reversed = rng.below(2) == 0
  compared = "{if is_alike { "agreed" } else { "disagreed" }} with {other.name.title()}"
  kind = rng.below(5)
  (typed, echo) = match kind {
    0 => ("saw the {place.name}", copy place.deed)
    1 => ("felt {feeling.name}", copy feeling.deed)
    2 => ("felt {feeling.name} at a {place.name}", "{feeling.verb} the {place.name}")
    3 => (compared, compared)
    else => ("{compared} on the {place.name}", "{compared} about the {place.name}")
  }

  has_place = kind is 0 | 2 | 4
  has_feeling = kind is 1 | 2
  has_name = kind is 3 | 4
  var fitting = List<Name>()
  for raindrop in landed {
    var memories = copy raindrop.memories
    if has_place { memories.retain((there, _) => there == place) }
    if has_feeling { memories.retain((_, felt) => felt == feeling) }
    if has_name {
      if raindrop == other { continue }
      memories.retain(
        (there, felt) => other.memories.get(there) is some(its) and (its == felt) == is_alike
      )
    }

    if memories.is_empty() == is_reversed { fitting.push(raindrop.name) }
  }

  if not is_reversed { return Clue { typed, echo, fitting } }
  Clue { typed: "hasn't {typed}", echo: "never {echo}", fitting }
}

// Types a description at random, and checks the reply against the model. Returns those that it
// found, and those that it said a nudge would bring.
fn Afternoon.check_search(edit self, edit rng: random.Rng) -> (List<Name>, List<Name>) {
  before = copy @window
  clues = List.filled_by(1 + rng.below(3), _ => @draw_clue(edit rng))
  var found = List<Name>(), brought = List<Name>()
  for spot in before.wet_spots() {
    names = voice.names_of(before.inside(spot))
    fitting = names.filter(name => clues.all(clue => clue.fitting.has(name)))
    found.extend(fitting)
    if not fitting.is_empty() { brought.extend(names.filter(name => not fitting.has(name))) }
  }

  found.sort_by(name => name.name)
  brought.sort_by(name => name.name)
  var expected = "You look for those who {clues.map(clue => clue.echo).join(" and ")}, and find "
  expected.add(if found.is_empty() { "nobody." } else { "{voice.roll_call(found)}." })
  if not brought.is_empty() {
    expected.add(" A nudge would bring {voice.roll_call(brought)} too.")
  }

  divider = if rng.below(2) == 0 { " and " } else { ", but " }
  expect @say("who {clues.map(clue => clue.typed).join(divider)}?") == expected
  expect @window == before and not @is_over
  (found, brought)
}

test "on any afternoon, who finds just those that a plain model does" (seed: u32) {
  var afternoon = partly_played(seed), rng = random.new(seed)
  for _ in 0..20 { _ = afternoon.check_search(edit rng) }
}

// Them.

test "nudge them joins the drops of those who were found, and one drop only wobbles" {
  var afternoon = Afternoon(4)
  for line in ["nudge ada bram cleo", "who loved the sea and never got bored"] {
    _ = afternoon.say(line)
  }

  expect afternoon.say("nudge them") == "That is one drop already. It wobbles politely."
  expect afternoon.say("who got bored of the cloud")
    == "You look for those who got bored of the cloud, and find Ada, Bram, Dot and Fern. "
      + "A nudge would bring Cleo too."
  expect afternoon.say("nudge them").starts_with(
    "Ada's drop of three, Dot and Fern tremble, touch, and are one drop. It clears its throat. "
      + "We are Ada, Bram, Cleo, Dot and Fern."
  )
}

test "them is asked and nudged as its names would be" {
  var afternoon = Afternoon(4)
  _ = afternoon.say("who feared the crow")
  expect afternoon.say("ask them about the crow")
    == "I bounced off a crow, and expected to be swallowed."
  _ = afternoon.say("who remembers the storm")
  expect afternoon.say("ask dot and them about the sea")
    == "Dot: I never rose from the sea. "
      + "Eli: I rose from the sea, and loved the salt. "
      + "Gus: I rose from the sea, and loved the salt."
  expect afternoon.say("nudge them to ada").starts_with("Eli, Gus and Ada tremble")
  expect afternoon.say("ask them about the storm")
    == "Most of us rode inside a storm: Gus hid from the thunder, but Eli slept through it."
}

test "only a who that isn't refused replaces them, even if it finds nobody" {
  var afternoon = Afternoon(4)
  expect afternoon.say("nudge them") == refusals.no_them
  _ = afternoon.say("who remembers the mill")
  for line in ["who", "who is ada", "who loved the sea and pizza"] {
    expect afternoon.say(line) == refusals.who_what
  }

  expect afternoon.say("who agrees with zed") == refusals.overhead("Zed")
  expect afternoon.say("ask them about the mill")
    == "Ada: I once turned a mill wheel, and dared not look down. "
      + "Cleo: I once turned a mill wheel, and took pride in the bread."
  expect afternoon.say("ask dot about them") == refusals.no_topic
  expect afternoon.say("who has been on a comet")
    == "You look for those who came to Earth on a comet, and find nobody."
  expect afternoon.say("ask them") == refusals.no_them
}

test "them loses those who reach the sill, and gains nobody who lands" {
  var afternoon = Afternoon(4)
  for line in ["who bounced off a crow", "wait", "wait", "nudge dot down"] {
    _ = afternoon.say(line)
  }

  expect afternoon.say("ask them about the crow")
    == "Fern: I bounced off a crow, and had met better birds. "
      + "Gus: I bounced off a crow, and expected to be swallowed."
  expect afternoon.say("who bounced off a crow").ends_with("and find Fern, Gus, Jude and Kit.")
}

test "nudge them down sends each drop in turn, and then them is nobody" {
  var afternoon = Afternoon(4), by_hand = Afternoon(4)
  _ = afternoon.say("who bounced off a crow")
  expected = ["dot", "fern", "gus"].map(name => by_hand.say("nudge {name} down"))
  expect afternoon.say("nudge them down") == expected.join(" ")
  expect afternoon.say("nudge them down") == refusals.no_them
  expect afternoon.window == by_hand.window
}

test "a them of nobody takes an absent name's turn among refusals" {
  var afternoon = Afternoon(4)
  for line in ["ask them and zed", "ask ada and them", "ask them about zed", "nudge a b them zed"] {
    expect afternoon.say(line) == refusals.no_them
  }

  for line in ["ask zed and them", "nudge zed to them"] {
    expect afternoon.say(line) == refusals.overhead("Zed")
  }

  expect afternoon.say("ask them about pizza") == refusals.no_topic
  expect afternoon.say("nudge them to pizza") == refusals.nudge_whom
  expect afternoon == Afternoon(4)
}

test "on any afternoon, nudge them makes one drop of just those that who named" (seed: u32) {
  var rng = random.new(seed)
  start = partly_played(seed)
  for _ in 0..10 {
    var afternoon = copy start
    (found, brought) = afternoon.check_search(edit rng)
    reply = afternoon.say("nudge them")
    if found.first() is some(first) {
      drop = afternoon.those_at(:glass(afternoon.spot_of(first)))
      expect voice.names_of(drop) == (found + brought).sorted_by(name => name.name)
    } else {
      expect reply == refusals.no_them
    }

    for name in Name.all.filter(name => not found.has(name) and not brought.has(name)) {
      expect afternoon.window.position(name) == start.window.position(name)
    }
  }
}

// A plain model of `nudge them down`, which reads the glass from the bottom row up.
fn Afternoon.send_down_by_hand(edit self, names: [Name]) -> Text {
  var said = List<Text>()
  for row in reverse 0..window.rows {
    for column in 0..window.columns {
      drop = voice.names_of(@those_at(:glass(Spot { column, row })))
      if drop.any(name => names.has(name)) { said.push(@say("nudge {drop[0].name} down")) }
    }
  }

  said.join(" ")
}

test "as any afternoon goes on, them is as good as the names that are left" (seed: u32) {
  var afternoon = partly_played(seed), rng = random.new(seed)
  (found, _) = afternoon.check_search(edit rng)
  while not afternoon.is_over {
    left = found.filter(name => afternoon.window.position(name) != :sill)
    other = Name.all[rng.below(Name.all.size)].name
    lines: List<Text> = [
      "ask them",
      "ask them about {other}",
      "ask {other} and them about fear",
      "nudge them to {other}",
      "nudge {other} them them",
      "nudge them down",
    ]

    for line in lines {
      var by_them = copy afternoon, by_name = copy afternoon
      reply = by_them.say(line)
      if left.is_empty() {
        is_other_first = line.words().get(1) == other
        refusal = by_name.say("nudge {other} {other}")
        expect reply
          == if is_other_first and not refusal.contains("wobbles") {
            refusal
          } else {
            refusals.no_them
          }
      } else if line == "nudge them down" {
        expect reply == by_name.send_down_by_hand(left)
      } else {
        expect reply == by_name.say(line.replace("them", left.map(name => name.name).join(" and ")))
      }

      expect by_them == by_name
    }

    _ = afternoon.say(if rng.below(3) == 0 { "nudge {other} to them" } else { "wait" })
  }
}

test "the puddle has the last word once, if them takes all the rain down" (seed: u32) {
  var afternoon = Afternoon(seed)
  for _ in 0..rainy_waits { afternoon.say_and_check("wait") }
  for line in ["who was afraid", "nudge them down", "who wasn't afraid", "nudge them down"] {
    if not afternoon.is_over { afternoon.say_and_check(line) }
  }

  expect afternoon.is_over
}
