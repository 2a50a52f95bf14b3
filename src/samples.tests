// Raindrops with known lives, for other tests to share.
import ./places { Feeling, Place }
import ./raindrops { Name, Raindrop }

pub fn raindrop(name: Name, memories: [(Place, Feeling)]) -> Raindrop {
  Raindrop { name, memories: Map.of_pairs(memories) }
}

pub fn ada() -> Raindrop {
  raindrop(:ada, [(:sea, :love), (:cloud, :love), (:clock, :fear), (:tea, :boredom)])
}

pub fn bram() -> Raindrop {
  raindrop(:bram, [(:sea, :fear), (:cloud, :love), (:crow, :boredom), (:tea, :boredom)])
}

pub fn cleo() -> Raindrop {
  raindrop(:cleo, [(:horse, :love), (:cloud, :love), (:crow, :love), (:dinosaur, :fear)])
}

// Every word that a drop can say about a place.
pub fn story_words(place: Place) -> List<Text> {
  story = "{place.deed} {Feeling.all.map(feeling => place.opinion(feeling)).join(" ")}"
  story.words().map(word => copy word)
}
