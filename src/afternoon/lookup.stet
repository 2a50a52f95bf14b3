// Which drops the player means, by their names or as "them", and what the narrator calls a drop.
part of afternoon

// The player named a raindrop that isn't on the glass, or said "them" of nobody.
type Absent = overhead(Name) | departed(Name) | them

spec fn Afternoon.meant_by(self, parties: [Party]) -> [Name] {
  parties.flat_map(party => @stands_for(party))
}

spec fn Afternoon.are_present(self, parties: [Party]) -> Bool {
  every party in parties {
    match party {
      :name(name) => @window.position(name) is :glass(_)
      :them => @them().size > 0
    }
  }
}

spec fn first_mention(pane: Window, names: [Name], spot: Spot) -> Int {
  names.find_where(name => pane.position(name) == :glass(spot)) else names.size
}

// Just the drops that have one of the names inside are listed, once each, in the order first named.
spec fn are_drops_of(pane: Window, names: [Name], spots: [Spot]) -> Bool {
  is_each_once = every spot: Spot {
    spots.count_of(spot) == Int(any name in names { pane.position(name) == :glass(spot) })
  }

  is_each_once and every at in 1..spots.size {
    first_mention(pane, names, spots[at - 1]) < first_mention(pane, names, spots[at])
  }
}

fn Afternoon.spot_of(self, name: Name) -> Spot {
  match @window.position(name) {
    :glass(spot) => spot
    :sky => fail Absent.overhead(name)
    :sill => fail Absent.departed(name)
  }
}

// Returns the spots of the named drops, in the order that each is first named. Everyone is looked
// up before anything is done, so that a mistake in the last name moves nothing. A refusal is about
// the first who is missing, whether that's a name or "them".
fn Afternoon.drops_of(self, parties: [Party]) -> List<Spot> {
  claim succeeds == @are_present(parties)
  claim if succeeds { are_drops_of(@window, @meant_by(parties), result) }

  var spots = List<Spot>()
  for at, party in parties {
    invariant are_drops_of(@window, @meant_by(parties[..at]), spots)

    names = @stands_for(party)
    if names.is_empty() { fail Absent.them }
    for turn, name in names {
      invariant are_drops_of(@window, @meant_by(parties[..at]) + names[..turn], spots)

      spots.push_unique(@spot_of(name))
    }
  }

  spots
}

fn Afternoon.stands_for(self, party: Party) -> List<Name> {
  // The claims on questions call this too, so they wouldn't notice a slip in it.
  claim if party is :name(name) { result == [name] } else { result == @them() }

  match party {
    :name(name) => [name]
    :them => @them()
  }
}

// What the narrator calls a drop. It takes a singular verb.
fn Afternoon.label(self, spot: Spot) -> Text {
  members = @window.inside(spot)
  first = members[0].name.title()
  if members.size == 1 { first } else { "{first}'s drop of {english.number(members.size)}" }
}
