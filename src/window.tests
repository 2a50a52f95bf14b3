import ./samples { ada, bram, cleo }
import ./voice

const high = Spot { column: 1, row: 0 }
const middle = Spot { column: 5, row: 2 }
const low = Spot { column: 1, row: 4 }

fn three_drops() -> Window {
  var window = Window.new([ada(), bram(), cleo()])
  window.land(:ada, high)
  window.land(:bram, middle)
  window.land(:cleo, low)
  window
}

test "two drops meet at the lower one, whichever is nudged" {
  (nudged, target) = each((high, middle), (middle, high))
  var window = three_drops()
  expect window.merge(nudged, target) == middle
  expect window.inside(high) == []
  expect window.inside(middle) == [ada(), bram()]
  expect window.inside(low) == [cleo()]
}

test "every order of joining gives the same autobiography" {
  var spots: List<Spot> = [high, middle, low]
  first = spots.remove(each(0..3))
  second = spots.remove(each(0..2))
  var window = three_drops()
  pair = window.merge(first, second)
  trio = window.merge(spots[0], pair)
  expect voice.autobiography(window.inside(trio)) == voice.autobiography([ada(), bram(), cleo()])
}

test "a sliding drop takes in what's beneath it, and only the last step reaches the sill" {
  var window = three_drops()
  for row in 0..rows - 1 { expect window.slide(Spot { column: 1, row }) == [] }
  expect window.slide(Spot { column: 1, row: rows - 1 }) == [ada(), cleo()]
  expect window.position(:ada) == :sill and window.position(:bram) == :glass(middle)
}
