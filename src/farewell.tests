import random
import ./english
import ./raindrops
import ./samples { ada, bram, cleo, raindrop }

test "a drop says a word for each raindrop inside it" {
  expect speech([ada(), bram(), cleo()]) == [
    "So this is the sill. All of us made it, and there is just time to say a few words.",
    "For Ada, who fell past the church clock, and jumped when it struck: it is over now.",
    "For Bram, who once sat in a forgotten cup of tea, and got tired of waiting: "
      + "may the gutter surprise you.",
    "For Cleo, who once passed through a dinosaur, and never forgot the teeth: you came anyway.",
    "All of us found something to love. All of us took fright. Most of us got bored. "
      + "None of us ever lay at the bottom of a well. Next time, perhaps.",
    "We met on a window, and it was long enough. Goodbye.",
  ]
}

test "of those who remember a place, just those who are remembered for it and felt alike share" {
  members = [
    raindrop(:ada, [(:tea, :love)]),
    raindrop(:bram, [(:tea, :fear)]),
    raindrop(:cleo, [(:tea, :love), (:comet, :love)]),
    raindrop(:dot, [(:tea, :boredom)]),
    raindrop(:eli, [(:tea, :fear)]),
    raindrop(:fern, [(:tea, :love)]),
  ]
  expect toasts(members).map(toast => (toast.names, toast.place, toast.feeling)) == [
    ([:ada, :fern], :tea, :love),
    ([:bram, :eli], :tea, :fear),
    ([:cleo], :comet, :love),
    ([:dot], :tea, :boredom),
  ]
}

test "one toast names all twenty-six, if they're all remembered for the same thing" {
  [_, toast, _, _] =
    speech(Name.all.map(name => raindrop(name, [(:sea, :love)]))) else panic("not one toast")
  expect toast.starts_with(
    "For Ada, Bram, Cleo, Dot, Eli, Fern, Gus, Hob, Ivy, Jude, Kit, Lark, Mab, Ned, Opal, Pip, "
      + "Quin, Rue, Sol, Tam, Uma, Vic, Wren, Xan, Yara and Zed, who rose from the sea, "
  )
}

// A plain model: write a toast for each raindrop, then strike out those that repeat an earlier
// one's memory, and move their names up.
fn expected_toasts(members: [Raindrop]) -> List<Text> {
  var turns = Map<Feeling, Int>(), drafts = List<(Text, Text, Text)>()
  for tribute in tributes(members) {
    turn = temperament(members) + (turns.get(tribute.feeling) else 0)
    turns.increment(tribute.feeling)
    memory = "{voice.dated_deed(tribute.place)}, and {tribute.place.opinion(tribute.feeling)}"
    drafts.push((tribute.name.title(), memory, wish(tribute.feeling, turn)))
  }

  var kept = List<Text>()
  for (name, memory, hope) in drafts {
    names = drafts.filter(draft => draft.1 == memory).map(draft => draft.0).sorted()
    if names[0] == name {
      kept.push("For {english.listed(names)}, who {memory}: {hope}.")
    }
  }

  kept
}

test "in drops of every size, sharing changes only the names in a toast that's kept" {
  size = each(2..27)
  var rng = random.new(size * 100 + each(0..8))
  var shower = raindrops.shower(edit rng)
  rng.shuffle(edit shower)
  members = shower[..size].sorted_by(member => Int(member.name))
  spoken = speech(members)
  expect spoken[1..spoken.size - 2] == expected_toasts(members)
}

test "a raindrop alone speaks for itself" {
  expect speech([cleo()]) == [
    "So this is the sill. I am Cleo, and I kept myself to myself. "
      + "I once passed through a dinosaur, and never forgot the teeth. "
      + "I found something to love. I took fright. I never got bored. "
      + "I never ripened inside a peach. Next time, perhaps. Goodbye, window. Thank you for looking.",
  ]
}

test "a drop that has been everywhere has no regret" {
  traveller = raindrop(:zed, Place.all.map(place => (place, Feeling.love)))
  expect reckoning([ada(), traveller])
    == "Both of us found something to love. One of us took fright. One of us got bored."
}

expect last_word([ada(), bram(), raindrop(:dot, [(:fog, :fear)])])
  == ["Most of us rose from the sea. All of us came to your window."]

// They share the sea, the cloud and the tea, and a tie goes to the most everyday.
expect last_word([ada(), bram()])
  == ["Both of us rose from the sea. Both of us came to your window."]
