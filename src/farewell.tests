import ./afternoon { Afternoon, reply_to, toasts_in }
import ./english
import ./samples { ada, bram, cleo, raindrop, shuffled_shower }

// The whole speech.

test "a drop says a word for each raindrop inside it" {
  expect speech([ada(), bram(), cleo()]) == [
    "So this is the sill. All of us made it, and there is just time to say a few words.",
    "For Ada, who fell past the church clock, and jumped when it struck: it is over now.",
    "For Bram, who once sat in a forgotten cup of tea, and got tired of waiting: "
      + "may the gutter surprise you.",
    "For Cleo, who once passed through a dinosaur, and never forgot the teeth: you came anyway.",
    "All of us found something to love. All of us took fright. Most of us got bored. "
      + "None of us ever lay at the bottom of a well. Next time, perhaps.",
    "We met on a window, and it was long enough. Goodbye.",
  ]
}

test "a raindrop alone speaks for itself" {
  expect speech([cleo()]) == [
    "So this is the sill. I am Cleo, and I kept myself to myself. "
      + "I once passed through a dinosaur, and never forgot the teeth. "
      + "I found something to love. I took fright. I never got bored. "
      + "I never ripened inside a peach. Next time, perhaps. Goodbye, window. Thank you for looking.",
  ]
}

test "a drop that has been everywhere has no regret" {
  traveller = raindrop(:zed, Place.all.map(place => (place, Feeling.love)))
  expect reckoning([ada(), traveller])
    == "Both of us found something to love. One of us took fright. One of us got bored."
}

// Toasts. listener.tests hears them too, but is kept apart from the code that it checks.

test "of those who remember a place, just those who are remembered for it and felt alike share" {
  members = [
    raindrop(:ada, [(:tea, :love)]),
    raindrop(:bram, [(:tea, :fear)]),
    raindrop(:cleo, [(:tea, :love), (:comet, :love)]),
    raindrop(:dot, [(:tea, :boredom)]),
    raindrop(:eli, [(:tea, :fear)]),
    raindrop(:fern, [(:tea, :love)]),
  ]
  expect toasts(members).map(toast => (toast.names, toast.place, toast.feeling)) == [
    ([:ada, :fern], :tea, :love),
    ([:bram, :eli], :tea, :fear),
    ([:cleo], :comet, :love),
    ([:dot], :tea, :boredom),
  ]
}

test "one toast names all twenty-six, if they're all remembered for the same thing" {
  [_, toast, _, _] =
    speech(Name.all.map(name => raindrop(name, [(:sea, :love)]))) else panic("not one toast")
  expect toast.starts_with(
    "For Ada, Bram, Cleo, Dot, Eli, Fern, Gus, Hob, Ivy, Jude, Kit, Lark, Mab, Ned, Opal, Pip, "
      + "Quin, Rue, Sol, Tam, Uma, Vic, Wren, Xan, Yara and Zed, who rose from the sea, "
  )
}

// A plain model: write a toast for each raindrop, then strike out those that repeat an earlier
// one's memory, and move their names up.
fn expected_toasts(members: [Raindrop]) -> List<Text> {
  var turns = Map<Feeling, Int>(), drafts = List<(Text, Text, Text)>()
  for tribute in tributes(members) {
    turn = temperament(members) + (turns.get(tribute.feeling) else 0)
    turns.increment(tribute.feeling)
    memory = "{voice.dated_deed(tribute.place)}, and {tribute.place.opinion(tribute.feeling)}"
    drafts.push((tribute.name.title(), memory, wish(tribute.feeling, turn)))
  }

  var kept = List<Text>()
  for (name, memory, hope) in drafts {
    names = drafts.filter(draft => draft.1 == memory).map(draft => draft.0).sorted()
    if names[0] == name {
      kept.push("For {english.listed(names)}, who {memory}: {hope}.")
    }
  }

  kept
}

test "in drops of every size, sharing changes only the names in a toast that's kept" {
  size = each(2..27)
  shower = shuffled_shower(size * 100 + each(0..8))
  members = shower[..size].sorted_by(member => Int(member.name))
  spoken = speech(members)
  expect spoken[1..spoken.size - 2] == expected_toasts(members)
}

// Plays some lines, and returns the toasts in the reply to the last.
fn toasts_after(seed: u32, lines: [Text]) -> List<Text> {
  var today = Afternoon(seed), reply = ""
  for line in lines { reply = reply_to(edit today, line) }
  toasts_in(reply)
}

test "raindrops that are remembered for the same thing share the first one's toast" {
  expect toasts_after(7, ["nudge ada bram dot gus", "nudge ada down"]) == [
    "For Ada and Dot, who once sat in a forgotten cup of tea, and liked going slowly cold: "
      + "we can almost remember it ourselves.",
    "For Bram, who once held up the nose of a snowman, and dreaded the sun: "
      + "you may shut your eyes for this bit.",
    "For Gus, who once ripened inside a peach, and thought August would never end: "
      + "your sighs will be missed.",
  ]
  expect toasts_after(21, ["nudge eli to ada", "nudge eli down"]) == [
    "For Ada and Eli, who once passed through a dinosaur, and found her gentle: "
      + "we can almost remember it ourselves.",
  ]
  expect toasts_after(17, ["nudge c d e f g", "nudge cleo down"]) == [
    "For Bram, who once gave a baby its first bath, and loved the kicking: "
      + "tell it again on the way down.",
    "For Cleo, who spent a night as ice, and feared never thawing: the rest is only a step.",
    "For Dot and Fern, who once lay at the bottom of a well, and believed in every wish: "
      + "we can almost remember it ourselves.",
    "For Eli and Gus, who did a turn in a rainbow, and loved being green: keep hold of that.",
  ]
}

test "a shared toast lists every name, and the later toasts keep their wishes" {
  var lines = List<Text>.filled(9, "wait")
  lines += ["nudge a b d e g h j m n s u x y", "nudge ada down"]
  expect toasts_after(45, lines) == [
    "For Ada, who once turned a mill wheel, and felt it went in circles: "
      + "something is about to happen.",
    "For Bram, Dot, Uma and Yara, who once sat in a forgotten cup of tea, "
      + "and liked going slowly cold: keep hold of that.",
    "For Eli, who once shot out of the top of a whale, and had expected to go higher: "
      + "may the gutter surprise you.",
    "For Gus, who lifted off a marsh at dawn, and adored the frogs: you had the right idea.",
    "For Hob, who once gave a baby its first bath, and loved the kicking: we are sweeter for it.",
    "For Jude, who once passed through a dinosaur, and found her gentle: "
      + "tell it again on the way down.",
    "For Mab, who once played the sky in a child's painting, and felt proud of the blue: "
      + "we can almost remember it ourselves.",
    "For Ned, who once hung from the roof of a cave, and loved the echo: keep hold of that.",
    "For Sol, who once blurred the last word of a letter, and thought it an improvement: "
      + "may it happen again.",
    "For Xan, who slid off a red umbrella, and shrieked at the brink: it never did catch you.",
  ]
}

test "a toast is shared with one that's taken in on the way down, and when a drop slides" {
  expect toasts_after(352, ["nudge bram dot eli", "nudge dot down"]) == [
    "For Ada and Bram, who once lay at the bottom of a well, and believed in every wish: "
      + "we are sweeter for it.",
    "For Dot, who once sat in a forgotten cup of tea, and got tired of waiting: "
      + "thank you for staying to the end.",
    "For Eli, who slid off a red umbrella, and shrieked at the brink: we have got you.",
  ]
  expect toasts_after(118, ["nudge fern bram ada", "wait", "wait"]) == [
    "For Ada and Fern, who once gave a baby its first bath, and loved the kicking: "
      + "tell it again on the way down.",
    "For Bram, who once turned a mill wheel, and felt it went in circles: "
      + "we hope that this was better.",
  ]
}

test "drops that arrive separately share no toast, even at one nudge" {
  expect toasts_after(2, [
    "nudge dot to ada",
    "nudge eli to bram",
    "who loved the snowman",
    "nudge them down",
  ])
    == [
      "For Bram, who once came to Earth on a comet, and loved having a tail: keep hold of that.",
      "For Eli, who once held up the nose of a snowman, and felt needed: may it happen again.",
      "For Ada, who once ripened inside a peach, and had never felt so sweet: "
        + "tell it again on the way down.",
      "For Dot, who once held up the nose of a snowman, and felt needed: "
        + "we can almost remember it ourselves.",
    ]
}

test "raindrops that felt differently about a place keep their own toasts" {
  expect toasts_after(4, ["nudge ada bram cleo", "nudge ada down"]) == [
    "For Ada, who once turned a mill wheel, and dared not look down: it is over now.",
    "For Bram, who once waited nine thousand years in a glacier, and cherished the quiet: "
      + "may it happen again.",
    "For Cleo, who once turned a mill wheel, and took pride in the bread: you had the right idea.",
  ]
}

// The puddle's last word.

expect last_word([ada(), bram(), raindrop(:dot, [(:fog, :fear)])])
  == ["Most of us rose from the sea. All of us came to your window."]

// They share the sea, the cloud and the tea, and a tie goes to the most everyday.
expect last_word([ada(), bram()])
  == ["Both of us rose from the sea. Both of us came to your window."]
