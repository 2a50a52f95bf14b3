// Single raindrops, as they fall from the sky. Nothing changes one after it's made.
import random
import ./english
import ./places { Chapter, Feeling, Place }

// There's one name for each letter, so that a player can type just the initial.
pub type Name =
  | ada
  | bram
  | cleo
  | dot
  | eli
  | fern
  | gus
  | hob
  | ivy
  | jude
  | kit
  | lark
  | mab
  | ned
  | opal
  | pip
  | quin
  | rue
  | sol
  | tam
  | uma
  | vic
  | wren
  | xan
  | yara
  | zed

pub fn Name.title(self) -> Text { english.capitalized(@name) }

// A Map, since a raindrop has just one opinion of a place.
pub data Raindrop { name: Name, memories: Map<Place, Feeling> } where memories.size > 0

pub fn Raindrop.remembers(self, place: Place) -> Bool { @memories.has(place) }

pub fn Raindrop.felt(self, feeling: Feeling, place: Place) -> Bool {
  @memories.get(place) == feeling
}

pub fn Raindrop.ever_felt(self, feeling: Feeling) -> Bool {
  claim result == any place: Place { @memories.get(place) == feeling }

  @memories.any((_, felt) => felt == feeling)
}

// Returns a raindrop for each name, in alphabetical order.
pub fn shower(edit rng: random.Rng) -> List<Raindrop> {
  claim result.size == Name.all.size
  claim every at, raindrop in result { raindrop.name == Name.all[at] }

  var made = List<Raindrop>()
  for name in Name.all {
    made.push(Raindrop { name, memories: invent_life(edit rng) })
  }

  made
}

// Chooses a place in each chapter. Love is twice as likely as either other feeling.
fn invent_life(edit rng: random.Rng) -> Map<Place, Feeling> {
  feelings: [Feeling; 4] = [:love, :love, :fear, :boredom]
  var memories = Map<Place, Feeling>()
  for chapter in Chapter.all {
    choices = Place.all.filter(place => place.chapter == chapter)
    at = rng.weighted(choices.map(place => F64(place.odds))) else panic("a chapter has no places")
    memories[choices[at]] = feelings[rng.below(feelings.size)]
  }

  memories
}
