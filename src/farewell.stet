// The speech that a drop gives at the sill, for everyone inside it.
import ./facts
import ./places { Feeling, Place }
import ./raindrops { Name, Raindrop }
import ./shares { Share }
import ./voice

// The memory that a raindrop is remembered by.
pub data Tribute { name: Name, place: Place, feeling: Feeling }

// Each raindrop is remembered by whichever of its memories the fewest others have.
pub fn tributes(members: [Raindrop]) -> List<Tribute> {
  claim result.size == members.size
  claim every at, member in members {
    result[at].name == member.name and member.memories.get(result[at].place) == result[at].feeling
  }

  claim every at, member in members {
    every place, _ in member.memories {
      place == result[at].place or facts.is_rarer(members, result[at].place, place)
    }
  }

  members.map(member => {
    place = facts.rarest(members, member.memories.keys())
    feeling = member.memories.get(place) else panic("the rarest is one of the choices")
    Tribute { name: member.name, place, feeling }
  })
}

// A toast to all who are remembered for one place, and felt the same about it.
data Toast { names: List<Name>, place: Place, feeling: Feeling, wish: Text }

// Those who felt differently about a place don't share, since a toast says what they thought of it.
fn toasts(members: [Raindrop]) -> List<Toast> {
  // Everyone inside is named once, and nobody else is.
  claim every name: Name {
    result.sum(toast => toast.names.count_of(name)) == members.count(member => member.name == name)
  }

  // Nobody is toasted for a memory that it doesn't have, or an opinion that it didn't hold.
  claim every toast in result {
    every name in toast.names {
      any member in members {
        member.name == name and member.memories.get(toast.place) == toast.feeling
      }
    }
  }

  // Each is still remembered by its own tribute, and no toast is empty or repeats another.
  claim every toast in result {
    toast.names.size > 0 and every name in toast.names {
      tributes(members).has(Tribute { name, place: toast.place, feeling: toast.feeling })
    }
  }

  claim every at, toast in result {
    every earlier in result[..at] {
      earlier.place != toast.place or earlier.feeling != toast.feeling
    }
  }

  honoured = tributes(members)
  var raised = List<Toast>()
  for at, tribute in honoured {
    Tribute { name, place, feeling } = tribute
    if raised.find_where(toast => toast.place == place and toast.feeling == feeling) is some(same) {
      raised[same].names.push(name)
    } else {
      // Raindrops that felt alike take the wishes in turn, so that they don't all get the same one.
      // One that joins an earlier toast still uses up its turn.
      turn = temperament(members) + honoured[..at].count(other => other.feeling == feeling)
      raised.push(Toast { names: [name], place, feeling, wish: wish(feeling, turn) })
    }
  }

  raised
}

fn Toast.words(self) -> Text {
  "For {voice.roll_call(@names)}, who {voice.deed_and_opinion(@place, @feeling)}: {@wish}."
}

pub fn speech(members: [Raindrop]) -> List<Text> {
  require members.size > 0
  claim if members.size > 1 {
    result.size == toasts(members).size + 3
      and every at, toast in toasts(members) { result[at + 1] == toast.words() }
  }

  if tributes(members) is [only] {
    return [
      "So this is the sill. I am {only.name.title()}, and I kept myself to myself. "
        + "I {voice.deed_and_opinion(only.place, only.feeling)}. "
        + "{reckoning(members)} {goodbye(members)}",
    ]
  }

  everyone = whole_drop(members).subject()
  ["So this is the sill. {everyone} made it, and there is just time to say a few words."]
    + toasts(members).map(toast => toast.words())
    + [reckoning(members), goodbye(members)]
}

// What the puddle says when the whole afternoon's rain has reached it.
pub fn last_word(members: [Raindrop]) -> List<Text> {
  require members.size > 0

  // It tells of the commonest memory, and both of its counting words are true.
  spec deed = voice.dated_deed(facts.commonest(members))
  spec visitors = facts.shared_by(members, facts.commonest(members))
  claim any who_did: Share, who_came: Share {
    shares.is_true(who_did, visitors, members.size - visitors)
      and shares.is_true(who_came, members.size, 0)
      and result == ["{who_did.subject()} {deed}. {who_came.subject()} came to your window."]
  }

  commonest = facts.commonest(members)
  share = facts.recall(members, commonest).share
  everyone = whole_drop(members)
  ["{share.subject()} {voice.dated_deed(commonest)}. {everyone.subject()} came to your window."]
}

// This isn't always `:everyone`, since a pair has to say "both", and not "all".
fn whole_drop(members: [Raindrop]) -> Share { shares.among(members, _ => true) }

// Chooses among wordings. It differs from drop to drop, but depends only on who's inside.
// The numbers just stir the names. 7 shares no factor with the six wishes or the three goodbyes, so
// each can come up, and 3 lets Ada count, whose number is 0. To change either rewords the
// farewells.
fn temperament(members: [Raindrop]) -> Size { members.sum(member => 7 * Int(member.name) + 3) }

fn wish(feeling: Feeling, turn: Size) -> Text {
  choices = match feeling {
    :love => [
      "may it happen again",
      "you had the right idea",
      "we are sweeter for it",
      "tell it again on the way down",
      "we can almost remember it ourselves",
      "keep hold of that",
    ]
    :fear => [
      "it is over now",
      "you came anyway",
      "we have got you",
      "the rest is only a step",
      "you may shut your eyes for this bit",
      "it never did catch you",
    ]
    :boredom => [
      "may the gutter surprise you",
      "somebody had to have standards",
      "thank you for staying to the end",
      "we hope that this was better",
      "your sighs will be missed",
      "something is about to happen",
    ]
  }

  choices[turn % choices.size]
}

// Sums up what they felt, and mentions something that nobody got to do.
fn reckoning(members: [Raindrop]) -> Text {
  var sentences = Feeling.all.map(feeling => voice.ever_felt(members, feeling))
  if regret(members) is some(place) {
    sentences.push("{voice.sentence(facts.recall(members, place))} Next time, perhaps.")
  }

  sentences.join(" ")
}

fn regret(members: [Raindrop]) -> Place? {
  unvisited = Place.all.filter(place => facts.visitor_count(members, place) == 0)
  if unvisited.is_empty() { return none }
  unvisited[temperament(members) % unvisited.size]
}

fn goodbye(members: [Raindrop]) -> Str { last_lines(members.size, temperament(members) % 3) }

table last_lines(size: Int, variation: Int) -> Str {
  1      | 0 => "It was a good pane, as panes go. Goodbye."
  1      | 1 => "I was small, but I was the right shape. Goodbye."
  1      | _ => "Goodbye, window. Thank you for looking."
  2      | 0 => "It was good not to do the last part alone. Goodbye, window."
  2      | 1 => "We had only just got used to saying we. Goodbye."
  2      | _ => "After you. No, after you. Oh. Goodbye."
  3..=6  | 0 => "We met on a window, and it was long enough. Goodbye."
  3..=6  | 1 => "Your room looked warm. We enjoyed having it upside down inside us. Goodbye."
  3..=6  | _ => "If the garden smells good tomorrow, that will be us. Goodbye."
  7..=13 | 0 => "We are not sure any more whose turn it is to speak. Goodbye, goodbye."
  7..=13 | _ => "We used to be strangers, and now we are nearly a spoonful. Goodbye."
  _      | _ => "We came as weather, and we leave as a small river. Look for us in the spring."
}
