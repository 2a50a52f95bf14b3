test "help, or a question mark, lists the commands" {
  var afternoon = Afternoon(4)
  shown = afternoon.respond(each("help", "?")).lines.join("\n")
  expect shown.trim_end() == """
    look                    see the window. (Ada+2) is Ada and two others
    ask ada                 hear a drop's life story
    ask ada about the sea   or about fear, or about bram
    ask ada and bram        ask several drops, with or without a topic
    ask about the sea       put a question to the whole window
    topics                  see what there is to ask about
    who loved the sea       find raindrops by what they remember or felt
    who agrees with ada     or disagrees. Add more: but never got bored
    nudge ada to bram       join two drops, or more
    nudge ada down          send a drop to the sill, with any in its way
    nudge them              join those found. Or: ask them, nudge them down
    wait, or just Enter     more rain lands, and drops of three or more slide
    quit                    draw the curtain

    A drop answers to any name inside it, or just the initial: nudge a b c
    """
}

test "help shows who, them and asking several drops, by lines that work" {
  var afternoon = Afternoon(4)
  shown = afternoon.say("help")
  for line in [
    "ask ada and bram",
    "who loved the sea",
    "who agrees with ada",
    "ask them",
    "nudge them",
    "nudge them down",
  ] {
    expect shown.contains(line) and afternoon.say(line).contains("Bram")
  }
}

test "topics lists what can be asked about" {
  var afternoon = Afternoon(4)
  shown = afternoon.respond("topics").lines.join("\n")
  expect shown.trim_end() == """
    Places: sea, marsh, laundry, horse, kettle, cloud, storm, fog, ice, clock,
    oak, crow, umbrella, rainbow, tea, well, bath, snowman, mill, cave, peach,
    painting, glacier, whale, wedding, letter, dinosaur, comet.

    Feelings: love, fear, boredom.

    Or any raindrop that has landed, even one that is inside the drop you ask.
    """
}

test "topics lists every place and feeling, by the word that asks about it" {
  var afternoon = Afternoon(1)
  listing = afternoon.say("topics")
  words = listing.words().map(word => copy word.trim_chars(ascii_set(",.")))
  for (word, subject) in afternoon.subjects() {
    expect words.has(word) == (subject is not :raindrop(_))
  }
}
