fn shower_of(seed: Int) -> List<Raindrop> {
  var rng = random.new(seed)
  shower(edit rng)
}

expect Name.all.map(name => name.title()[0]) == "ABCDEFGHIJKLMNOPQRSTUVWXYZ".bytes
expect shower_of(1) == shower_of(1)
expect shower_of(1) != shower_of(2)

test "a raindrop has one memory from each chapter" (seed: Int) {
  for raindrop in shower_of(seed) {
    expect raindrop.memories.keys().map(place => place.chapter) == Chapter.all
  }
}

test "every place is felt in every way, on some afternoon" {
  var many = List<Raindrop>()
  for seed in 0..50 { many.append(shower_of(seed)) }
  for place in Place.all {
    for feeling in Feeling.all { expect many.any(raindrop => raindrop.felt(feeling, place)) }
  }
}
