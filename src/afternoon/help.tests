test "help shows who, them and asking several drops, by lines that work" {
  var afternoon = Afternoon(4)
  shown = afternoon.say("help")
  for line in [
    "ask ada and bram",
    "who loved the sea",
    "who agrees with ada",
    "ask them",
    "nudge them",
    "nudge them down",
  ] {
    expect shown.contains(line) and afternoon.say(line).contains("Bram")
  }
}

test "topics lists every place and feeling, by the word that asks about it" {
  var afternoon = Afternoon(1)
  listing = afternoon.say("topics")
  words = listing.words().map(word => copy word.trim_chars(ascii_set(",.")))
  for (word, subject) in afternoon.subjects() {
    expect words.has(word) == (subject is not :raindrop(_))
  }
}
