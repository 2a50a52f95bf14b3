// What the raindrops inside a drop know between them, before it's put into words.
import ./places { Feeling, Place }
import ./raindrops { Name, Raindrop }
import ./shares { Share }

// The raindrops that felt the same way about a place.
pub data Camp { feeling: Feeling, names: List<Name> }

// All that a drop has to say about one place. The largest camp is first.
pub data Fact { place: Place, share: Share, camps: List<Camp> }

// The claims count by this, and the code by `visitor_count`, so that one slip can't change both.
pub spec fn shared_by(members: [Raindrop], place: Place) -> Int {
  members.count(member => member.memories.has(place))
}

pub fn visitor_count(members: [Raindrop], place: Place) -> Size {
  members.count(member => member.remembers(place))
}

pub fn who_felt(members: [Raindrop], feeling: Feeling, place: Place) -> List<Name> {
  claim result
    == members.filter(member => member.memories.get(place) == feeling).map(member => member.name)

  members.filter(member => member.felt(feeling, place)).map(member => member.name)
}

fn camps_at(members: [Raindrop], place: Place) -> List<Camp> {
  // Each opinion that's held has one camp, which names exactly those who hold it.
  claim every feeling: Feeling {
    result.count(camp => camp.feeling == feeling) == Int(who_felt(members, feeling, place).size > 0)
  }

  claim every camp in result { camp.names == who_felt(members, camp.feeling, place) }

  var camps = List<Camp>()
  for at, feeling in Feeling.all {
    invariant every other: Feeling {
      camps.count(camp => camp.feeling == other)
        == Int(Int(other) < at and who_felt(members, other, place).size > 0)
    }

    names = who_felt(members, feeling, place)
    if not names.is_empty() { camps.push(Camp { feeling, names }) }
  }

  camps.sort_by_int(camp => -camp.names.size)
  camps
}

pub fn recall(members: [Raindrop], place: Place) -> Fact {
  require members.size > 0
  spec visitors = shared_by(members, place)
  claim result.place == place and result.camps == camps_at(members, place)
  claim shares.is_true(result.share, visitors, members.size - visitors)

  share = shares.among(members, member => member.remembers(place))
  Fact { place, share, camps: camps_at(members, place) }
}

// Counts those who have had a feeling anywhere. One that had it in two places counts once.
pub fn share_who_ever_felt(members: [Raindrop], feeling: Feeling) -> Share {
  require members.size > 0
  spec feelers = members.count(member => member.memories.values().has(feeling))
  claim shares.is_true(result, feelers, members.size - feelers)

  // No memory belies a drop that denies a feeling, and none is lacking when it speaks for everyone.
  claim (result is :not_me | :neither | :nobody) == every member in members {
    every _, felt in member.memories { felt != feeling }
  }

  claim (result is :me | :both | :everyone) == every member in members {
    any _, felt in member.memories { felt == feeling }
  }

  shares.among(members, member => member.ever_felt(feeling))
}

// Returns the places that anyone inside remembers, from the everyday to the strange.
pub fn remembered(members: [Raindrop]) -> List<Place> {
  claim every place: Place { result.count_of(place) == Int(shared_by(members, place) > 0) }

  var known = List<Place>()
  for at, place in Place.all {
    invariant every other: Place {
      known.count_of(other) == Int(Int(other) < at and shared_by(members, other) > 0)
    }

    if members.any(member => member.remembers(place)) { known.push(place) }
  }

  known
}

// A place is rarer than another if fewer remember it, or if as many do and it's the stranger.
pub spec fn is_rarer(members: [Raindrop], place: Place, other: Place) -> Bool {
  shared_by(members, place) < shared_by(members, other)
    or (shared_by(members, place) == shared_by(members, other) and place.is_stranger_than(other))
}

// Returns the choice that the fewest members remember. In a tie, that's the strangest.
pub fn rarest(members: [Raindrop], choices: [Place]) -> Place {
  require choices.size > 0
  claim choices.has(result)
  claim every place in choices { place == result or is_rarer(members, result, place) }

  choices.min_by(place => (visitor_count(members, place), -Int(place))) else panic("no choices")
}

// Returns the place that the most members remember. In a tie, that's the most everyday.
pub fn commonest(members: [Raindrop]) -> Place {
  require members.size > 0
  claim every place: Place { place == result or is_rarer(members, place, result) }
  claim shared_by(members, result) > 0

  known = remembered(members)
  prove every place: Place { known.has(place) == (shared_by(members, place) > 0) }
  common =
    known.max_by(place => (visitor_count(members, place), -Int(place))) else panic("no memories")
  prove known.has(common)
  prove shared_by(members, common) > 0
  prove every place in known { place == common or is_rarer(members, place, common) }
  common
}

// Returns the places of an autobiography in the order that they're told: by chapter, with the most
// widely shared first, except that the rarest of all is kept for last.
pub fn outline(members: [Raindrop]) -> List<Place> {
  require members.size > 0
  claim every place: Place { result.count_of(place) == Int(shared_by(members, place) > 0) }

  claim result.last() is some(ending)
    and every place in result { place == ending or is_rarer(members, ending, place) }

  known = remembered(members)
  rare = rarest(members, known)
  var order = known.filter(place => place != rare)
  order.sort_by(place => (Int(place.chapter), -visitor_count(members, place)))
  prove every place in order { known.has(place) }
  order + [rare]
}
