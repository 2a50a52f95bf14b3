import ./samples

// Returns which of the three samples fit.
fn fitting(experience: Experience, is_reversed: Bool = false) -> List<Name> {
  known: List<Raindrop> = [samples.ada(), samples.bram(), samples.cleo()]
  rain = known + Name.all[3..].map(name => samples.raindrop(name, [(:comet, :love)]))
  part = Part { experience, is_reversed }
  known.filter(raindrop => part.fits(raindrop, rain)).map(raindrop => raindrop.name)
}

expect fitting(:place(:crow)) == [:bram, :cleo]
expect fitting(:place(:crow), is_reversed: true) == [:ada]
expect fitting(:feeling(:boredom)) == [:ada, :bram]
expect fitting(:feeling(:boredom), is_reversed: true) == [:cleo]

// Bram remembers the sea and has loved, but not there. Cleo never saw it.
expect fitting(:feeling_at(:love, :sea)) == [:ada]
expect fitting(:feeling_at(:love, :sea), is_reversed: true) == [:bram, :cleo]

test "a raindrop can agree about one place and disagree about another" {
  expect fitting(:compared(:agreed, :ada, none)) == [:bram, :cleo]
  expect fitting(:compared(:disagreed, :ada, none)) == [:bram]
  expect fitting(:compared(:agreed, :ada, :tea)) == [:bram]
  expect fitting(:compared(:agreed, :ada, :sea)) == []
  expect fitting(:compared(:disagreed, :ada, :sea)) == [:bram]
}

test "it takes a place in common to agree or disagree" {
  stance = each(Stance.all)
  expect fitting(:compared(stance, :dot, none)) == []
  expect fitting(:compared(stance, :dot, none), is_reversed: true) == [:ada, :bram, :cleo]
  expect fitting(:compared(stance, :ada, each(Place.crow, Place.clock, Place.whale))) == []
}

test "the named raindrop doesn't fit a reversed part either" {
  expect fitting(:compared(:disagreed, :ada, none), is_reversed: true) == [:cleo]
  expect fitting(:compared(:agreed, :ada, :whale), is_reversed: true) == [:bram, :cleo]
}

test "each part has its echo, with never before it if it's reversed" {
  cases: List<(Experience, Text)> = [
    (:place(:mill), "turned a mill wheel"),
    (:feeling(:love), "found something to love"),
    (:feeling_at(:love, :sea), "loved the sea"),
    (:feeling_at(:fear, :sea), "feared the sea"),
    (:feeling_at(:boredom, :sea), "got bored of the sea"),
    (:compared(:agreed, :ada, none), "agreed with Ada"),
    (:compared(:disagreed, :ada, :sea), "disagreed with Ada about the sea"),
  ]

  for (experience, echo) in cases {
    expect Part { experience }.echo() == echo
    expect Part { experience, is_reversed: true }.echo() == "never {echo}"
  }
}
