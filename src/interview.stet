// A drop's answers to questions about one thing.
import ./facts
import ./places { Feeling, Place }
import ./raindrops { Raindrop }
import ./voice

pub type Subject = place(Place) | feeling(Feeling) | raindrop(Raindrop)

pub fn answer(members: [Raindrop], subject: Subject) -> Text {
  require members.size > 0

  // An answer opens with what these raindrops know of the place or the feeling that was asked
  // about.
  claim if subject is :place(place) {
    result.starts_with(voice.sentence(facts.recall(members, place)))
  }

  claim if subject is :feeling(feeling) { result.starts_with(voice.ever_felt(members, feeling)) }

  // A question about one place never brings another to mind.
  claim before facts.recall(_, recalled) {
    if subject is :place(place) { recalled == place }
  }

  // A raindrop that's inside tells its own story. For any other, only its places are recalled.
  claim if subject is :raindrop(other) and members.has(other) { voice.autobiography called }
  claim before voice.autobiography(teller) {
    subject is :raindrop(other) and teller == [other] and members.has(other)
  }

  claim before facts.recall(_, recalled) {
    if subject is :raindrop(other) { other.memories.has(recalled) }
  }

  match subject {
    :place(place) => about_place(members, place)
    :feeling(feeling) => about_feeling(members, feeling)
    :raindrop(other) if members.has(other) => from_inside(members, other)
    :raindrop(other) => about_stranger(members, other)
  }
}

// A raindrop knows of a place that it remembers, a feeling that it has had, and any raindrop that
// has been where it has.
pub spec fn knows_of(member: Raindrop, subject: Subject) -> Bool {
  match subject {
    :place(place) => member.memories.has(place)
    :feeling(feeling) => member.memories.values().has(feeling)
    :raindrop(other) => any place: Place {
      member.memories.has(place) and other.memories.has(place)
    }
  }
}

// Whether the drop would speak up, if the question were put to the whole window.
pub fn concerns(members: [Raindrop], subject: Subject) -> Bool {
  claim result == any member in members { knows_of(member, subject) }

  members.any(member => match subject {
    :place(place) => member.remembers(place)
    :feeling(feeling) => member.ever_felt(feeling)
    :raindrop(other) => other.memories.any((place, _) => member.remembers(place))
  })
}

fn about_place(members: [Raindrop], place: Place) -> Text {
  fact = facts.recall(members, place)
  told = voice.sentence(fact)

  // When several agree, the sentence doesn't say which they are.
  if fact.camps is [camp] and 1 < camp.names.size < members.size {
    return "{told} That was {voice.roll_call(camp.names)}."
  }

  told
}

fn about_feeling(members: [Raindrop], feeling: Feeling) -> Text {
  require members.size > 0
  claim result.starts_with(voice.ever_felt(members, feeling))

  var sentences: List<Text> = [voice.ever_felt(members, feeling)]
  for place in Place.all {
    invariant sentences.size > 0 and sentences[0] == voice.ever_felt(members, feeling)

    names = facts.who_felt(members, feeling, place)
    if names.is_empty() { continue }
    who: Text = if members.size == 1 { "I" } else { voice.roll_call(names) }
    sentences.push("{who} {voice.deed_and_opinion(place, feeling)}.")
  }

  sentences.join(" ")
}

fn from_inside(members: [Raindrop], member: Raindrop) -> Text {
  story = voice.autobiography([member]).join(" ")
  if members.size == 1 { story } else { "Hush, and you can still hear it: \"{story}\"" }
}

fn about_stranger(members: [Raindrop], stranger: Raindrop) -> Text {
  name = stranger.name.title()
  var sentences = List<Text>()
  for place, feeling in stranger.memories {
    if facts.visitor_count(members, place) == 0 { continue }
    subject = facts.recall(members, place).share.subject()
    sentences.push(
      "{subject} {voice.dated_deed(place)}. So did {name}, who {place.opinion(feeling)}."
    )
  }

  if sentences.is_empty() {
    return "{name}? Not a place in common. There would be so much to say."
  }

  sentences.join(" ")
}
