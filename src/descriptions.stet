// What the player looks for with `who`: which raindrops fit each part of it, and how the narrator
// says it back.
import ./places { Feeling, Place }
import ./raindrops { Name, Raindrop }

pub type Stance = agreed | disagreed

pub type Experience =
  | place(Place)
  | feeling(Feeling)
  | feeling_at(Feeling, Place)
  | compared(Stance, Name, Place?)

pub data Part { experience: Experience, is_reversed: Bool = false }

// Whether two raindrops both remember a place, and felt alike or differently there.
spec fn is_stance_at(stance: Stance, place: Place, one: Raindrop, other: Raindrop) -> Bool {
  one.memories.has(place)
    and other.memories.has(place)
    and (one.memories.get(place) == other.memories.get(place)) == (stance == :agreed)
}

spec fn has_had(raindrop: Raindrop, experience: Experience, rain: [Raindrop]) -> Bool {
  match experience {
    :place(place) => raindrop.memories.has(place)
    :feeling(feeling) => any place: Place { raindrop.memories.get(place) == feeling }
    :feeling_at(feeling, place) => raindrop.memories.get(place) == feeling
    :compared(stance, name, only) => rain.get(Int(name)) is some(other) and any place: Place {
      (only is none or only == place) and is_stance_at(stance, place, raindrop, other)
    }
  }
}

pub spec fn Part.mentions(self, name: Name) -> Bool {
  @experience is :compared(_, named, _) and named == name
}

pub spec fn Part.is_true_of(self, raindrop: Raindrop, rain: [Raindrop]) -> Bool {
  not @mentions(raindrop.name) and has_had(raindrop, @experience, rain) != @is_reversed
}

// `rain` is all of the afternoon's raindrops, in the order of their names.
pub fn Part.fits(self, raindrop: Raindrop, rain: [Raindrop]) -> Bool {
  require rain.size == Name.all.size
  claim result == @is_true_of(raindrop, rain)

  has_had_it = match @experience {
    :place(place) => raindrop.remembers(place)
    :feeling(feeling) => raindrop.ever_felt(feeling)
    :feeling_at(feeling, place) => raindrop.felt(feeling, place)
    :compared(_, name, _) if name == raindrop.name => return false
    :compared(stance, name, some(place)) => stance_on(place, raindrop, rain[Int(name)]) == stance
    :compared(stance, name, none) =>
      Place.all.any(place => stance_on(place, raindrop, rain[Int(name)]) == stance)
  }

  has_had_it != @is_reversed
}

// Returns none unless both remember the place.
fn stance_on(place: Place, one: Raindrop, other: Raindrop) -> Stance? {
  felt = try one.memories.get(place)
  other_felt = try other.memories.get(place)
  if felt == other_felt { :agreed } else { :disagreed }
}

// Returns the words that follow "those who".
pub fn Part.echo(self) -> Text {
  deed: Text = match @experience {
    :place(place) => place.deed
    :feeling(feeling) => feeling.deed
    :feeling_at(feeling, place) => "{feeling.verb} the {place.name}"
    :compared(stance, name, none) => "{stance.name} with {name.title()}"
    :compared(stance, name, some(place)) =>
      "{stance.name} with {name.title()} about the {place.name}"
  }

  if @is_reversed { "never {deed}" } else { deed }
}
