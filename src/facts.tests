import ./samples { ada, bram, cleo, raindrop }

expect outline([ada()]) == [:sea, :cloud, :clock, :tea]
expect outline([ada(), bram(), cleo()]) == [:sea, :horse, :cloud, :crow, :clock, :tea, :dinosaur]

test "a strange memory isn't the rare one once it's shared" {
  expect outline([ada(), bram()]) == [:sea, :cloud, :clock, :tea, :crow]
}

test "a tie for rarest goes to the stranger place, whoever has it" {
  (plain, strange) = each((Place.sea, Place.kettle), (:rainbow, :tea), (:tea, :comet))
  (one, other) = each((plain, strange), (strange, plain))
  members = [raindrop(:ada, [(one, :love)]), raindrop(:bram, [(other, :love)])]
  expect rarest(members, [one, other]) == strange
  expect outline(members) == [plain, strange]
}

test "twins still have a last memory" {
  expect outline([ada(), Raindrop { ..ada(), name: :zed }]) == [:sea, :cloud, :clock, :tea]
}

test "a place's visitors are divided by what they felt" {
  members = [ada(), bram(), cleo(), Raindrop { ..bram(), name: :dot }]
  fact = recall(members, :sea)
  expect fact.share == :most
  expect fact.camps
    == [Camp { feeling: :fear, names: [:bram, :dot] }, Camp { feeling: :love, names: [:ada] }]
  expect recall(members, :comet) == Fact { place: :comet, share: :nobody, camps: [] }
}
