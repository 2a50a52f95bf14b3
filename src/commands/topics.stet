// Finds what a question is about, in the words after those who are asked.
part of commands

fn parse_topic(phrase: [Text]) -> Topic {
  spec asked = stems_of(phrase)

  // A question is never taken to be about a place that it didn't name.
  claim if succeeds and result is :place(place) { asked.any(word => place.is_named_by(word)) }

  // One that names a place is about the first that it names, whatever its other words are.
  claim if asked.first_where(word => Place.all.any(place => place.is_named_by(word)))
      is some(first) {
    succeeds and result is :place(place) and place.is_named_by(first)
  }

  words = stems_of(phrase)
  for at, word in words {
    invariant every earlier in words[..at] {
      not Place.all.any(place => place.is_named_by(earlier))
    }

    if place_of(word) is some(place) { return :place(place) }
  }

  // An initial only counts by itself, or "a pizza" would be Ada.
  if phrase.filter(word => word != "about") is [word]
      and name_of(with_plain_apostrophes(word)) is some(name) {
    return :name(name)
  }

  if words.filter_map(word => Name.from_name(word)).first() is some(name) { return :name(name) }
  :feeling(words.filter_map(word => Feeling.from_name(word)).first() else fail Misheard.topic)
}

fn place_of(word: Str) -> Place? { Place.all.first_where(place => place.is_named_by(word)) }
