import ../refusals

// Joining drops.

test "a merged drop speaks at once, and then answers to each of its names" {
  var afternoon = Afternoon(1)
  expect afternoon.say("ask bram").starts_with("I am Bram.")
  merged = afternoon.say("nudge cleo and ada to bram")
  story = afternoon.say("ask ada")
  expect story.starts_with("We are Ada, Bram and Cleo.")
  expect merged
    == "Cleo, Ada and Bram tremble, touch, and are one drop. It clears its throat. {story}"
  expect afternoon.say("ask cleo") == story
}

test "a merged drop is asked and nudged by its label, with either spelling of the verb" {
  var afternoon = Afternoon(4)
  expect afternoon.say("merge ada with bram")
    .starts_with("Ada and Bram tremble, touch, and are one")
  expect afternoon.say("l").contains("| (Ada+1) (Eli) |")
  expect afternoon.say("interview (Ada+1) about b")
    .starts_with("Hush, and you can still hear it: \"I am Bram.")
  expect afternoon.say("nudge ada+bram cleo") == refusals.nudge_whom
  expect afternoon.say("nudge (Ada+1) into cleo").starts_with("Ada's drop of two and Cleo tremble")
  expect afternoon.say("ask c about boredom")
    == "Most of us got bored. Ada rose from the sea, and found it repetitive. "
      + "Ada and Bram crossed the hills in a long grey cloud, and thought it a kind of queue."
  expect afternoon.say("exit").starts_with("You draw the curtain.")
}

test "any order of nudges gives the same story and the same farewell" (seed: u32, shuffle: Int) {
  var at_once = Afternoon(seed), piecemeal = Afternoon(seed), rng = random.new(shuffle)
  _ = at_once.say("nudge a b c d e f g")

  // Joins two drops at random, until there's one.
  var drops = Name.all[..7].map(name => name)
  while drops.size > 1 {
    rng.shuffle(edit drops)
    _ = piecemeal.say("nudge {drops.remove(0).name} to {drops[0].name}")
  }

  for line in ["ask ada", "ask gus about fear", "nudge dot down"] {
    expect piecemeal.say(line) == at_once.say(line)
  }
}

fn check_nudge(seed: u32) {
  var afternoon = partly_played(seed), rng = random.new(seed)

  // If all the rain so far is on the sill, there's nobody to nudge until more lands.
  if afternoon.window.wet_spots().is_empty() { afternoon.say_and_check("wait") }
  before = copy afternoon
  var here = Name.all.filter(name => before.window.position(name) is :glass(_))
  rng.shuffle(edit here)

  // The first is named twice, as a player might do by mistake.
  named = here[..1 + rng.below(here.size)] + [here[0]]
  reply = afternoon.say("nudge {named.map(name => name.name).join(" ")}")
  spots = named.map(name => before.spot_of(name))
  meeting = afternoon.spot_of(named[0])
  expect spots.has(meeting) and spots.all(spot => spot.row <= meeting.row)
  for name in Name.all {
    was = before.window.position(name)
    is_nudged = was is :glass(spot) and spots.has(spot)
    expect afternoon.window.position(name) == if is_nudged { :glass(meeting) } else { was }
  }

  if spots.all(spot => spot == meeting) {
    expect reply == "That is one drop already. It wobbles politely."
  } else {
    story = voice.autobiography(afternoon.those_at(:glass(meeting))).join(" ")
    expect reply.ends_with("It clears its throat. {story}")
  }
}

test "on any afternoon, a nudge joins just the named drops, and they all speak" (seed: u32) {
  check_nudge(seed)
}

test "play goes on after the glass has been bare, with rain still to come" {
  seed: u32 = 1181922842
  expect partly_played(seed).window.wet_spots().is_empty()
  check_nudge(seed)
}

// Sending a drop down.

// In afternoon 1, Cleo is beneath Ada.
test "a drop that's sent down says farewell for those that it met, and then is silent" {
  var afternoon = Afternoon(1)
  reply = afternoon.say("nudge ada down")
  expect reply.starts_with("Ada runs down the glass, taking in Cleo, and reaches the sill. So this")
  expect reply.contains("For Ada, who") and reply.contains("For Cleo, who")
  expect reply.count("For ") == 2
  expect afternoon.say(each("ask cleo", "nudge cleo down", "nudge bram to cleo"))
    == refusals.on_sill("Cleo")
}

test "a raindrop that's nudged to the sill can only be asked about" {
  var afternoon = Afternoon(4)
  expect afternoon.say("nudge cleo to the sill").starts_with(
    "Cleo runs down the glass, and reaches the sill. So this is the sill. I am Cleo, and"
  )
  expect afternoon.say(each("ask cleo", "nudge ada to cleo")) == refusals.on_sill("Cleo")
  expect afternoon.say("ask ada about cleo")
    == "I rose from the sea. So did Cleo, who loved the salt. "
      + "I crossed the hills in a long grey cloud. So did Cleo, who panicked in the crush. "
      + "I fell past the church clock. So did Cleo, who loved being on time. "
      + "I once turned a mill wheel. So did Cleo, who took pride in the bread."
  expect afternoon.say("ask everybody about the comet")
    == "Nobody on the glass knows anything about that."
}

// Nudges that are refused.

test "a nudge that can't be done moves nothing" {
  var afternoon = Afternoon(1)
  before = afternoon.say("look")
  expect afternoon.say("nudge ada bram zed") == refusals.overhead("Zed")
  expect afternoon.say("nudge ada ada") == "That is one drop already. It wobbles politely."
  expect afternoon.say("look") == before
}

test "a nudge never goes ahead without a raindrop that's named after a plus" {
  var afternoon = Afternoon(4)
  before = copy afternoon
  line = each("nudge ada+bram to cleo", "nudge ada+zed cleo", "nudge ada+bram down")
  expect afternoon.say(line) == refusals.nudge_whom
  expect afternoon == before
}

test "two nudges on one line don't make one drop" {
  var afternoon = Afternoon(4)
  _ = afternoon.say("who remembers the mill")
  before = copy afternoon
  line = each(
    "nudge ada to bram and cleo to dot",
    "nudge ada with bram, cleo into dot",
    "nudge ada to bram to cleo",
    "nudge ada to bram to zed",
  )
  expect afternoon.say(line) == refusals.one_nudge
  expect afternoon == before
  expect afternoon.say("nudge ada and bram to cleo").starts_with("Ada, Bram and Cleo tremble")
}

test "a joining word before the verb counts, but not in a nudge that isn't understood" {
  var afternoon = Afternoon(4)
  expect afternoon.say("to nudge ada to bram") == refusals.one_nudge
  expect afternoon.say("nudge ada to bram to pizza") == refusals.nudge_whom
}

test "them can't be nudged down along with a name" {
  var afternoon = Afternoon(4)
  expect afternoon.say("who remembers the storm")
    == "You look for those who rode inside a storm, and find Eli and Gus."
  expect afternoon.say("nudge them and ada down") == refusals.nudge_whom
  expect afternoon.window == Afternoon(4).window
}
