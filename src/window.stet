// Where each raindrop is. A drop isn't stored: it's whichever raindrops are at one spot. So a merge
// only changes positions, and has no way to touch a memory or to record who joined first.
import ./raindrops { Name, Raindrop }

pub const columns = 7
pub const rows = 8

pub type Column = Int where 0 <= it < columns
pub type Row = Int where 0 <= it < rows  // Row 0 is the top.
pub data Spot { column: Column, row: Row }

pub type Position = sky | glass(Spot) | sill

pub type Window { pub readonly raindrops: List<Raindrop>, positions: [Position; Name.all.size] }
  // Nothing that happens on the glass changes a raindrop or its memories.
  claim every method { identical(@raindrops, old @raindrops) }
  // Raindrops that have merged never come apart.
  claim every method {
    every a: Name, b: Name {
      if (old self).position(a) is :glass(_) and (old self).position(a) == (old self).position(b) {
        @position(a) == @position(b)
      }
    }
  }
  // A raindrop never goes back to the sky, or leaves the sill.
  claim every method {
    every name: Name {
      match (old self).position(name) {
        :sky => true
        :glass(_) => @position(name) != :sky
        :sill => @position(name) == :sill
      }
    }
  }

pub fn Window.new(take raindrops: List<Raindrop>) -> Window {
  Window { raindrops, positions: [:sky; Name.all.size] }
}

pub fn Window.position(self, name: Name) -> Position { @positions[Int(name)] }

// Returns the raindrops in the drop at a spot, or none of them if it's dry.
pub fn Window.inside(self, spot: Spot) -> List<Raindrop> {
  claim every raindrop: Raindrop {
    result.count_of(raindrop)
      == if @position(raindrop.name) == :glass(spot) { @raindrops.count_of(raindrop) } else { 0 }
  }

  @raindrops.filter(raindrop => @position(raindrop.name) == :glass(spot))
}

// Returns the spots that have a drop, from the top row down.
pub fn Window.wet_spots(self) -> List<Spot> {
  claim every spot: Spot {
    result.count_of(spot) == Int(any name: Name { @position(name) == :glass(spot) })
  }

  var spots = List<Spot>()
  for at, position in @positions {
    invariant every spot: Spot {
      spots.count_of(spot) == Int(@positions[..at].has(:glass(spot)))
    }

    if position is :glass(spot) { spots.push_unique(spot) }
  }

  prove every at, position in @positions { @position(Name.all[at]) == position }
  spots.sorted_by(spot => (spot.row, spot.column))
}

pub spec fn Window.is_with_any(self, other: Name, names: [Name]) -> Bool {
  @position(other) is :glass(_) and any name in names { @position(name) == @position(other) }
}

// Returns the other raindrops that share a drop with any of these, in alphabetical order.
pub fn Window.companions(self, names: [Name]) -> List<Name> {
  claim every other: Name {
    result.count_of(other) == Int(not names.has(other) and @is_with_any(other, names))
  }

  Name.all.filter(
    other => not names.has(other)
      and @position(other) is :glass(_)
      and names.any(name => @position(name) == @position(other))
  )
}

pub fn Window.still_overhead(self) -> List<Name> {
  Name.all.filter(name => @position(name) == :sky)
}

pub fn Window.is_clear(self) -> Bool {
  claim result == every name: Name { @position(name) == :sill }

  @still_overhead().is_empty() and @wet_spots().is_empty()
}

pub fn Window.land(edit self, name: Name, spot: Spot) {
  require @position(name) == :sky
  claim every other: Name {
    @position(other) == if other == name { :glass(spot) } else { (old self).position(other) }
  }

  @positions[Int(name)] = :glass(spot)
}

// Joins two drops, and returns where they meet. Water doesn't run uphill, so that's the lower spot.
pub fn Window.merge(edit self, nudged: Spot, target: Spot) -> Spot {
  require nudged != target
  claim result == nudged or result == target
  claim every name: Name {
    was = (old self).position(name)
    @position(name)
      == if was == :glass(nudged) or was == :glass(target) { :glass(result) } else { was }
  }

  // The new drop holds each raindrop, with all of its memories, as often as the two did.
  claim every raindrop: Raindrop {
    @inside(result).count_of(raindrop)
      == (old self).inside(nudged).count_of(raindrop) + (old self).inside(target).count_of(raindrop)
  }

  (mover, meeting) = if nudged.row > target.row { (target, nudged) } else { (nudged, target) }
  @move(mover, :glass(meeting))
  meeting
}

// Returns what's one step down from a spot.
pub fn below(spot: Spot) -> Position {
  claim (result == :sill) == (spot.row == rows - 1)

  if Row.of(spot.row + 1) is some(row) { :glass(Spot { ..spot, row }) } else { :sill }
}

// Moves a drop one step down, where it merges with any drop that's there. Returns the raindrops
// that this brought to the sill.
pub fn Window.slide(edit self, spot: Spot) -> List<Raindrop> {
  claim every name: Name {
    was = (old self).position(name)
    @position(name) == if was == :glass(spot) { below(spot) } else { was }
  }

  claim every raindrop in @raindrops {
    result.has(raindrop)
      == (@position(raindrop.name) == :sill and (old self).position(raindrop.name) != :sill)
  }

  claim result == if below(spot) == :sill { (old self).inside(spot) } else { [] }

  arriving = if below(spot) == :sill { @inside(spot) } else { [] }
  @move(spot, below(spot))
  arriving
}

fn Window.move(edit self, from: Spot, to: Position) {
  require to != :sky
  claim every name: Name {
    was = (old self).position(name)
    @position(name) == if was == :glass(from) { to } else { was }
  }

  for edit position in @positions {
    if position == :glass(from) { position = to }
  }
}

// However two drops came about, if the same raindrops are in each, then `inside` gives the very
// same list. That list is all that a speech is made from.
pub proof fn order_of_joining_is_forgotten(a: Window, in_a: Spot, b: Window, in_b: Spot) {
  require identical(a.raindrops, b.raindrops)
  require every name: Name {
    (a.position(name) == :glass(in_a)) == (b.position(name) == :glass(in_b))
  }

  claim identical(a.inside(in_a), b.inside(in_b))

  filter_same(
    a.raindrops,
    raindrop => a.position(raindrop.name) == :glass(in_a),
    raindrop => b.position(raindrop.name) == :glass(in_b),
  )
}
