// Raindrops, and words for them, for other tests to share.
import random
import ./places { Feeling, Place }
import ./raindrops { Name, Raindrop }

pub fn raindrop(name: Name, memories: [(Place, Feeling)]) -> Raindrop {
  Raindrop { name, memories: Map.of_pairs(memories) }
}

pub fn ada() -> Raindrop {
  raindrop(:ada, [(:sea, :love), (:cloud, :love), (:clock, :fear), (:tea, :boredom)])
}

pub fn bram() -> Raindrop {
  raindrop(:bram, [(:sea, :fear), (:cloud, :love), (:crow, :boredom), (:tea, :boredom)])
}

pub fn cleo() -> Raindrop {
  raindrop(:cleo, [(:horse, :love), (:cloud, :love), (:crow, :love), (:dinosaur, :fear)])
}

// All of an afternoon's raindrops in a random order, so that the first few make a random drop.
pub fn shuffled_shower(seed: Int) -> List<Raindrop> {
  var rng = random.new(seed)
  var shower = raindrops.shower(edit rng)
  rng.shuffle(edit shower)
  shower
}

// Every word that a drop can say about a place.
pub fn story_words(place: Place) -> List<Text> {
  story = "{place.deed} {Feeling.all.map(feeling => place.opinion(feeling)).join(" ")}"
  story.words().map(word => copy word)
}

// The ways that a player can type a name. A label is how the window shows a merged drop.
pub type Spelling = in_full | initial | label

pub fn Spelling.of(self, name: Name) -> Text {
  match self {
    :in_full => name.title()
    :initial => copy name.name[..1]
    :label => "({name.title()}+2)"
  }
}
