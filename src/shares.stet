// Chooses the word for how many of a drop's raindrops something is true of.
import ./english
import ./raindrops { Raindrop }

// `me` and `not_me` are for a raindrop that's still alone.
pub type Share = me | not_me | both | neither | everyone | nobody | most | half | exactly(Size)

// What each word promises a listener, if `yes` raindrops did something and `no` didn't.
pub spec fn is_true(share: Share, yes: Int, no: Int) -> Bool {
  match share {
    :me => yes == 1 and no == 0
    :not_me => yes == 0 and no == 1
    :both => yes == 2 and no == 0
    :neither => yes == 0 and no == 2
    :everyone => yes > 2 and no == 0
    :nobody => yes == 0 and no > 2
    :most => yes > no and no > 0
    :half => yes == no and yes > 1
    :exactly(count) => yes == count and count > 0 and (yes < no or (yes == 1 and no == 1))
  }
}

pub fn among(members: [Raindrop], holds: fn(Raindrop) -> Bool) -> Share {
  require members.size > 0
  claim is_true(result, members.count(holds), members.size - members.count(holds))

  // No word speaks for a raindrop that would deny it, or passes over one that would own up.
  claim (result is :me | :both | :everyone) == every member in members { holds(member) }
  claim (result is :not_me | :neither | :nobody) == every member in members { not holds(member) }

  share_of(members.count(holds), members.size)
}

fn share_of(count: Size, total: Size) -> Share {
  if total == 1 {
    return if count == 1 { :me } else { :not_me }
  }

  if count == total {
    return if total == 2 { :both } else { :everyone }
  }

  if count == 0 {
    return if total == 2 { :neither } else { :nobody }
  }

  if 2 * count > total { return :most }
  if 2 * count == total and count > 1 { return :half }
  :exactly(count)
}

// The start of a sentence, which a verb in the past tense can follow.
pub fn Share.subject(self) -> Text {
  // Each of the spec's four words stands for its own share, and for no other.
  claim (result == "All of us") == (self is :everyone)
  claim (result == "Most of us") == (self is :most)
  claim (result == "None of us") == (self is :nobody)
  claim (result == "Both of us") == (self is :both)

  match self {
    :me => "I"
    :not_me => "I never"
    :both => "Both of us"
    :neither => "Neither of us"
    :everyone => "All of us"
    :nobody => "None of us"
    :most => "Most of us"
    :half => "Half of us"
    :exactly(count) => "{english.capitalized(english.number(count))} of us"
  }
}
