// The speech that a drop gives at the sill, for everyone inside it.
import ./facts
import ./places { Feeling, Place }
import ./raindrops { Name, Raindrop }
import ./shares
import ./voice

// The memory that a raindrop is remembered by.
pub data Tribute { name: Name, place: Place, feeling: Feeling }

// Each raindrop is remembered by whichever of its memories the fewest others have.
pub fn tributes(members: [Raindrop]) -> List<Tribute> {
  claim result.size == members.size
  claim every at, member in members {
    result[at].name == member.name and member.memories.get(result[at].place) == result[at].feeling
  }

  members.map(member => {
    place = facts.rarest(members, member.memories.keys())
    feeling = member.memories.get(place) else panic("the rarest is one of the choices")
    Tribute { name: member.name, place, feeling }
  })
}

pub fn speech(members: [Raindrop]) -> List<Text> {
  require members.size > 0

  honoured = tributes(members)
  if honoured is [only] {
    return [
      "So this is the sill. I am {only.name.title()}, and I kept myself to myself. "
        + "I {deed_and_opinion(only)}. {reckoning(members)} {goodbye(members)}",
    ]
  }

  toasts = honoured.map(
    tribute => "For {tribute.name.title()}, who {deed_and_opinion(tribute)}: {wish(tribute)}."
  )
  everyone = shares.among(members, _ => true).subject()
  ["So this is the sill. {everyone} made it, and there is just time to say a few words."]
    + toasts
    + [reckoning(members), goodbye(members)]
}

// What the puddle says when the whole afternoon's rain has reached it.
pub fn last_word(members: [Raindrop]) -> List<Text> {
  require members.size > 0

  known = facts.remembered(members)
  commonest = known.max_by(place => facts.visitor_count(members, place)) else panic("no memories")
  share = facts.recall(members, commonest).share
  everyone = shares.among(members, _ => true)
  ["{share.subject()} {voice.dated_deed(commonest)}. {everyone.subject()} came to your window."]
}

fn deed_and_opinion(tribute: Tribute) -> Text {
  "{voice.dated_deed(tribute.place)}, and {tribute.place.opinion(tribute.feeling)}"
}

// The wish goes by the name, so that a long farewell varies.
fn wish(tribute: Tribute) -> Str { wishes(tribute.feeling, Int(tribute.name) % 4) }

table wishes(feeling: Feeling, variation: Int) -> Str {
  :love    | 0 => "may it happen again"
  :love    | 1 => "you had the right idea"
  :love    | 2 => "we are sweeter for it"
  :love    | _ => "tell it once more on the way down"
  :fear    | 0 => "it is over now"
  :fear    | 1 => "you came anyway"
  :fear    | 2 => "we have got you"
  :fear    | _ => "the rest is only a step"
  :boredom | 0 => "may the gutter surprise you"
  :boredom | 1 => "somebody had to have standards"
  :boredom | 2 => "thank you for staying to the end"
  :boredom | _ => "we hope that this was better"
}

// Sums up what they felt, and mentions something that nobody got to do.
fn reckoning(members: [Raindrop]) -> Text {
  var sentences = Feeling.all.map(feeling => voice.ever_felt(members, feeling))
  if regret(members) is some(place) {
    sentences.push("{voice.sentence(facts.recall(members, place))} Next time, perhaps.")
  }

  sentences.join(" ")
}

// Which of the unvisited places is missed depends on who's inside, so that farewells differ.
fn regret(members: [Raindrop]) -> Place? {
  unvisited = Place.all.filter(place => facts.visitor_count(members, place) == 0)
  if unvisited.is_empty() { return none }
  unvisited[members.sum(member => 7 * Int(member.name) + 3) % unvisited.size]
}

fn goodbye(members: [Raindrop]) -> Str {
  match members.size {
    1 => "Goodbye, window. Thank you for looking."
    2 => "It was good not to do the last part alone. Goodbye, window."
    3..=5 => "We met on a window, and it was long enough. Goodbye."
    6..=12 => "We are not sure any more whose turn it is to speak. Goodbye, goodbye."
    else => "We came as weather, and we leave as a small river. Look for us in the spring."
  }
}
