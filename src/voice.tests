import ./samples { ada, bram, cleo, raindrop }

test "a raindrop alone tells its life in one paragraph" {
  expect autobiography([ada()]) == [
    "I am Ada. I rose from the sea, and loved the salt. "
      + "I crossed the hills in a long grey cloud, and liked the company. "
      + "I fell past the church clock, and jumped when it struck. "
      + "I once sat in a forgotten cup of tea, and got tired of waiting.",
  ]
}

test "a merged drop folds what's shared, pairs what's disputed and saves what's rare" {
  expect autobiography([ada(), bram(), cleo()]) == [
    "We are Ada, Bram and Cleo.",
    "Most of us rose from the sea: Ada loved the salt, but Bram feared the dark underneath. "
      + "Only Cleo steamed off a horse, and loved the gallop.",
    "All of us crossed the hills in a long grey cloud, and each liked the company.",
    "Most of us bounced off a crow: Cleo admired the feathers, but Bram had met better birds. "
      + "Only Ada fell past the church clock, and jumped when it struck.",
    "Most of us once sat in a forgotten cup of tea, and each got tired of waiting.",
    "And there is this, which we have been saving. "
      + "One of us, Cleo, once passed through a dinosaur, and never forgot the teeth.",
  ]
}

expect sentence(facts.recall([ada(), bram()], :tea))
  == "Both of us once sat in a forgotten cup of tea, and both got tired of waiting."

expect sentence(facts.recall([ada()], :crow)) == "I never bounced off a crow."

expect sentence(facts.recall([ada(), bram()], :fog))
  == "Neither of us ever wandered about in a fog."

test "a large camp is counted, and small ones are named" {
  lovers = Name.all[3..7].map(name => raindrop(name, [(:sea, :love)]))
  members = [ada(), bram(), raindrop(:cleo, [(:sea, :boredom)])] + lovers
  expect sentence(facts.recall(members, :sea))
    == "All of us rose from the sea: five loved the salt, Bram feared the dark underneath, "
      + "and Cleo found it repetitive."
}

test "a pair tells the chapters that it spent apart as one and the other" {
  expect autobiography([ada(), cleo()])[1..4] == [
    "One of us, Ada, rose from the sea, and loved the salt. "
      + "The other, Cleo, steamed off a horse, and loved the gallop.",
    "Both of us crossed the hills in a long grey cloud, and both liked the company.",
    "On the way down, Ada fell past the church clock, and jumped when it struck. "
      + "Meanwhile Cleo bounced off a crow, and admired the feathers.",
  ]
}

// No shower gives a raindrop two memories in one chapter, but a Raindrop may hold them.
test "a pair's memories keep their owners, even if one has two in a chapter" {
  busy = raindrop(:ada, [(:sea, :love), (:marsh, :fear), (:tea, :fear), (:comet, :love)])
  expect autobiography([busy, raindrop(:bram, [(:cave, :love)])])[1..3] == [
    "One of us, Ada, rose from the sea, and loved the salt. "
      + "Only Ada lifted off a marsh at dawn, and dreaded the heron.",
    "Long ago, Ada sat in a forgotten cup of tea, and feared the spoon. "
      + "Somewhere else, Bram hung from the roof of a cave, and loved the echo.",
  ]
}
