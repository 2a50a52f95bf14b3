import ./raindrops { Name }
import ./samples { story_words }

fn phrases() -> List<Text> {
  var found: List<Text> = Feeling.all.map(feeling => copy feeling.deed)
  for place in Place.all {
    found.push(place.deed)
    for feeling in Feeling.all { found.push(place.opinion(feeling)) }
  }

  found
}

test "no phrase can be mistaken for another" {
  every_phrase = phrases()
  for phrase in every_phrase {
    expect every_phrase.count(other => other.contains(phrase)) == 1
  }
}

test "no phrase has a counting word of its own, or a verb that depends on the count" {
  banned = each("all", "most", "half", "both", "neither", "none", "one", "each", "was", "were")
  for phrase in phrases() { expect not phrase.words().has(banned) }
}

test "a thing is in its own place's story, and in no other" {
  for place in Place.all {
    for thing in things(place) {
      expect Place.all.filter(other => story_words(other).has(thing)) == [place]
    }
  }
}

test "a word that names a place names nothing else" {
  for place in Place.all {
    for word in things(place) + [copy place.name] {
      expect Place.all.filter(other => other.is_named_by(word)) == [place]
      expect Feeling.from_name(word) is none and Name.from_name(word) is none
    }
  }
}
