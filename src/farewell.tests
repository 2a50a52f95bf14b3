import ./samples { ada, bram, cleo, raindrop }

test "a drop says a word for each raindrop inside it" {
  expect speech([ada(), bram(), cleo()]) == [
    "So this is the sill. All of us made it, and there is just time to say a few words.",
    "For Ada, who fell past the church clock, and jumped when it struck: it is over now.",
    "For Bram, who once sat in a forgotten cup of tea, and got tired of waiting: "
      + "may the gutter surprise you.",
    "For Cleo, who once passed through a dinosaur, and never forgot the teeth: you came anyway.",
    "All of us found something to love. All of us took fright. Most of us got bored. "
      + "None of us ever lay at the bottom of a well. Next time, perhaps.",
    "We met on a window, and it was long enough. Goodbye.",
  ]
}

test "a raindrop alone speaks for itself" {
  expect speech([cleo()]) == [
    "So this is the sill. I am Cleo, and I kept myself to myself. "
      + "I once passed through a dinosaur, and never forgot the teeth. "
      + "I found something to love. I took fright. I never got bored. "
      + "I never ripened inside a peach. Next time, perhaps. Goodbye, window. Thank you for looking.",
  ]
}

test "a drop that has been everywhere has no regret" {
  traveller = raindrop(:zed, Place.all.map(place => (place, Feeling.love)))
  expect reckoning([ada(), traveller])
    == "Both of us found something to love. One of us took fright. One of us got bored."
}

expect last_word([ada(), bram(), raindrop(:dot, [(:fog, :fear)])])
  == ["Most of us rose from the sea. All of us came to your window."]

// They share the sea, the cloud and the tea, and a tie goes to the most everyday.
expect last_word([ada(), bram()])
  == ["Both of us rose from the sea. Both of us came to your window."]
