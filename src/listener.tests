// A doubtful listener, who hears only a drop's words, and checks them against the raindrops inside.
// It knows the phrase book, but uses none of the code that counts or composes.
import ./farewell
import ./interview
import ./places { Feeling, Place }
import ./raindrops { Name, Raindrop }
import ./samples { shuffled_shower }
import ./voice

const numbers = "zero one two three four five six seven eight nine ten eleven twelve thirteen "
  + "fourteen fifteen sixteen seventeen eighteen nineteen twenty twenty-one twenty-two "
  + "twenty-three twenty-four twenty-five twenty-six"

fn sentences_of(speech: [Text]) -> List<Text> {
  whole = speech.join(" ")
  whole.split('.').filter(part => not part.is_blank()).map(part => copy part.trim())
}

fn words_of(phrase: Str) -> List<Text> {
  plain = phrase.replace(",", " ").lower_ascii()
  plain.words().map(word => copy word)
}

fn names_in(phrase: Str) -> List<Name> { words_of(phrase).filter_map(word => Name.from_name(word)) }

// Returns the places that a phrase tells of, by a deed or an opinion.
fn places_in(phrase: Str) -> List<Place> {
  Place.all.filter(place => {
    phrase.contains(place.deed)
      or Feeling.all.any(feeling => phrase.contains(place.opinion(feeling)))
  })
}

fn those(members: [Raindrop], holds: fn(Raindrop) -> Bool) -> List<Name> {
  members.filter(holds).map(member => member.name)
}

// Checks that a subject, such as "Most of us" or "Only Ada", is true of exactly these raindrops.
fn check_subject(subject: Str, who: [Name], total: Int) {
  words = words_of(subject)
  named = names_in(subject)
  count = who.size
  if not named.is_empty() { expect named == who }
  if words is [word, "of", "us", ..] {
    expect match word {
      "all" => count == total and total > 2
      "both" => count == 2 and total == 2
      "most" => 2 * count > total and count < total
      "half" => 2 * count == total
      "none" => count == 0 and total > 2
      "neither" => count == 0 and total == 2
      else => numbers.words().get(count) == word
    }
  } else if words is ["i", ..] {
    expect total == 1 and count == Int(not words.has("never"))
  } else if named.is_empty() {
    expect words is [word] and numbers.words().get(count) == word
  }
}

// Checks a sentence that claims to be the whole truth about a place.
fn check_place(sentence: Str, place: Place, members: [Raindrop]) {
  (subject, some(views)) = sentence.cut_text(place.deed) else panic("not about {place}: {sentence}")
  check_subject(subject, those(members, member => member.memories.has(place)), members.size)
  for feeling in Feeling.all {
    who = those(members, member => member.memories.get(place) == feeling)
    expect views.count(place.opinion(feeling)) == Int(who.size > 0)
    if who.size == 0 { continue }

    if views.starts_with(":") {
      check_subject(holders(views[1..], place, feeling), who, members.size)
    } else {
      expect who == those(members, member => member.memories.has(place))
      expect not words_of(views).has("both") or who.size == 2
    }
  }
}

// Returns the words between an opinion and the one before it.
fn holders(views: Str, place: Place, feeling: Feeling) -> Str {
  var before = views.cut_text(place.opinion(feeling)).0
  for other in Feeling.all { before = before.cut_text(place.opinion(other)).1 else before }
  before.trim_prefix(",").trim().trim_prefix("but ").trim_prefix("and ")
}

// Of the choices that the fewest share, returns the lowest in the phrase book.
fn rarest_of(members: [Raindrop], is_choice: fn(Place) -> Bool) -> Place {
  for visitors in 1..=members.size {
    for place in reverse Place.all {
      who = those(members, member => member.memories.has(place))
      if is_choice(place) and who.size == visitors { return place }
    }
  }

  panic("nobody remembers any of the choices")
}

fn check_autobiography(members: [Raindrop]) {
  sentences = sentences_of(voice.autobiography(members))
  expect names_in(sentences[0]) == those(members, _ => true)

  ending = Place.all.first_where(place => sentences[sentences.size - 1].contains(place.deed))
    else panic("it doesn't end with a memory")
  expect ending == rarest_of(members, _ => true)
  for place in Place.all {
    visitors = members.count(member => member.memories.has(place))
    told = sentences.filter(sentence => sentence.contains(place.deed))
    expect told.size == Int(visitors > 0)
    if told is [sentence] {
      check_place(sentence, place, members)
      expect visitors >= members.count(member => member.memories.has(ending))
    }
  }
}

fn check_feeling(sentences: [Text], feeling: Feeling, members: [Raindrop]) {
  [sentence] = sentences.filter(sentence => sentence.ends_with(feeling.deed))
    else panic("{feeling} isn't summed up once")
  who = those(members, member => member.memories.values().has(feeling))
  check_subject(sentence.trim_suffix(feeling.deed), who, members.size)
}

fn check_answers(members: [Raindrop]) {
  for place in Place.all {
    sentences = sentences_of([interview.answer(members, :place(place))])
    expect places_in(sentences.join(" ")) == [place]
    check_place(sentences[0], place, members)
    for aside in sentences[1..] {
      expect names_in(aside) == those(members, member => member.memories.has(place))
    }
  }

  for feeling in Feeling.all {
    sentences = sentences_of([interview.answer(members, :feeling(feeling))])
    check_feeling(sentences, feeling, members)
    for place in Place.all {
      who = those(members, member => member.memories.get(place) == feeling)
      told = sentences.filter(sentence => sentence.ends_with(place.opinion(feeling)))
      expect told.size == Int(who.size > 0)
      for sentence in told {
        check_subject(sentence.cut_text(place.deed).0, who, members.size)
      }
    }
  }
}

fn check_comparison(members: [Raindrop], stranger: Raindrop) {
  sentences = sentences_of([interview.answer(members, :raindrop(stranger))])
  for place in Place.all {
    who = those(members, member => member.memories.has(place))
    found = sentences.find_where(sentence => sentence.contains(place.deed))
    expect (found is not none) == (who.size > 0 and stranger.memories.has(place))
    if found is some(at) and stranger.memories.get(place) is some(feeling) {
      check_subject(sentences[at].cut_text(place.deed).0, who, members.size)
      expect sentences[at + 1].ends_with(place.opinion(feeling))
    }
  }
}

fn remembered_for(members: [Raindrop], member: Raindrop) -> (Place, Feeling?) {
  rarest = rarest_of(members, place => member.memories.has(place))
  (rarest, member.memories.get(rarest))
}

// Returns the names that belong in each toast, in the order of their first names.
fn companies(members: [Raindrop]) -> List<List<Name>> {
  var found = List<List<Name>>()
  for member in members {
    memory = remembered_for(members, member)
    found.push_unique(those(members, other => remembered_for(members, other) == memory))
  }

  found
}

fn check_farewell(members: [Raindrop]) {
  speech = farewell.speech(members)
  sentences = sentences_of(speech)
  named = speech.map(paragraph => names_in(paragraph))
  expect named.filter(names => names.size > 0) == companies(members)
  for feeling in Feeling.all { check_feeling(sentences, feeling, members) }
  for member in members {
    tribute = speech.first_where(paragraph => names_in(paragraph).has(member.name))
      else panic("nothing is said for {member.name}")
    rarest = rarest_of(members, place => member.memories.has(place))
    for place, feeling in member.memories {
      expect tribute.contains("{place.deed}, and {place.opinion(feeling)}") == (place == rarest)
    }
  }

  for sentence in sentences {
    if sentence.cut_text(" made it") is (subject, some(_)) {
      check_subject(subject, those(members, _ => true), members.size)
    }

    for place in Place.all {
      if sentence.ends_with(place.deed) { check_place(sentence, place, members) }
    }
  }
}

fn check_last_word(members: [Raindrop]) {
  [memory, arrival] = sentences_of(farewell.last_word(members)) else panic("not two sentences")
  told = Place.all.first_where(place => memory.ends_with(place.deed)) else panic("no memory")
  who = those(members, member => member.memories.has(told))
  check_subject(memory.trim_suffix(told.deed), who, members.size)
  for place in Place.all {
    visitors = members.count(member => member.memories.has(place))
    expect visitors < who.size or (visitors == who.size and Int(told) <= Int(place))
  }

  everyone = arrival.strip_suffix(" came to your window") else panic("no arrival")
  check_subject(everyone, those(members, _ => true), members.size)
}

fn check_everything(members: [Raindrop]) {
  check_autobiography(members)
  check_answers(members)
  check_farewell(members)
  check_last_word(members)
}

test "every word is true, in drops of every size" {
  size = each(1..27)
  shower = shuffled_shower(size * 100 + each(0..8))
  check_everything(shower[..size])
  for stranger in shower[size..] { check_comparison(shower[..size], stranger) }
}

// So few places that agreements, ties and twins are common, which real showers seldom have.
table Haunt | place: Place {
  sea       | :sea
  marsh     | :marsh
  comet     | :comet
}

data Life { first: (Haunt, Feeling), others: List<(Haunt, Feeling)> }

test "every word is true, whatever the lives" (first: Life, others: List<Life>) {
  lives = [first] + others
  var members = List<Raindrop>()
  for at, life in lives.first_items(Name.all.size) {
    memories = Map.of([life.first] + life.others, ((haunt, feeling)) => (haunt.place, feeling))
    members.push(Raindrop { name: Name.all[at], memories })
  }

  check_everything(members)
}
