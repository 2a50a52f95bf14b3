test "while it rains, a wait lands two raindrops and moves only the heavy drops" {
  var afternoon = Afternoon(1)
  _ = afternoon.say("nudge dot gus eli")
  _ = afternoon.say("nudge ada fern")
  heavy = afternoon.spot_of(:dot)
  light = afternoon.spot_of(:ada)
  expect afternoon.say("wait").starts_with("Dot's drop of three slips a little lower. Hob ")
  expect afternoon.spot_of(:dot) == Spot { ..heavy, row: heavy.row + 2 }
  expect afternoon.spot_of(:ada) == light
  expect afternoon.window.still_overhead() == Name.all[9..]
}

test "an afternoon that's only watched comes to an end" (seed: u32) {
  var afternoon = Afternoon(seed), reply = ""
  for _ in 0..waits_to_clear {
    if not afternoon.is_over { reply = afternoon.say("") }
  }

  expect afternoon.is_over and reply.ends_with("All of us came to your window.")
}

test "the narrator tells of each landing, and then of each drop that lets go" {
  var afternoon = Afternoon(4), reply = ""
  bulletins: List<Text> = [
    "Hob blows in sideways. Ivy taps on the glass, and stays.",
    "Jude lands, and looks about. Kit lands with a tick.",
    "Lark arrives, out of breath. Mab blows in sideways.",
    "Ned taps on the glass, and stays. Opal lands, and looks about.",
    "Pip lands with a tick. Quin arrives, out of breath.",
    "Rue blows in sideways. Sol taps on the glass, and stays.",
    "Tam lands, and looks about. Uma lands with a tick.",
    "Vic arrives, out of breath. Wren blows in sideways.",
    "Xan taps on the glass, and stays. Yara lands, and looks about.",
    "Zed lands with a tick. That was the last of the rain. "
      + "Now, if you wait, the drops will let go one by one.",
    "Uma runs down the glass, taking in Cleo and Zed, and reaches the sill.",
    "Kit runs down the glass, taking in Sol, Jude and Ada, and reaches the sill.",
    "Bram runs down the glass, taking in Gus, Mab and Wren, and reaches the sill.",
    "Xan runs down the glass, taking in Lark, Fern, Eli and Ivy, and reaches the sill.",
    "Ned runs down the glass, taking in Dot, Rue and Quin, and reaches the sill.",
    "Hob runs down the glass, taking in Pip and Opal, and reaches the sill.",
    "Tam runs down the glass, taking in Yara and Vic, and reaches the sill.",
  ]

  for news in bulletins {
    expect not afternoon.is_over
    reply = afternoon.say("")
    expect reply.starts_with(news)
  }

  expect afternoon.is_over
  expect reply.ends_with(
    "The glass is clear, and the sun comes out. The puddle on the sill has one thing to add. "
      + "Most of us crossed the hills in a long grey cloud. All of us came to your window."
  )
}

// A plain model of a slide: all that's in the drop's path ends up where the drop does.
fn sweep(edit positions: List<window.Position>, start: Spot, distance: Int) {
  end = start.row + distance
  for edit position in positions {
    if position is :glass(spot) and spot.column == start.column and start.row <= spot.row <= end {
      position = if end < window.rows { :glass(Spot { ..start, row: end }) } else { :sill }
    }
  }
}

// A plain model of the weather. Returns where each raindrop should be after a wait.
fn Afternoon.forecast(self) -> List<window.Position> {
  var positions = Name.all.map(name => @window.position(name))
  spots = @window.wet_spots()
  if not positions.has(:sky) {
    sweep(edit positions, spots[0], window.rows)
    return positions
  }

  for spot in reverse spots {
    if @those_at(:glass(spot)).size >= 3 { sweep(edit positions, spot, 2) }
  }

  for _ in 0..2 {
    if positions.find(:sky) is some(next) { positions[next] = :glass(@landing_spots[next]) }
  }

  positions
}

test "on any afternoon, each wait moves the drops as a plain model does" (seed: u32) {
  var afternoon = partly_played(seed)
  while not afternoon.is_over {
    expected = afternoon.forecast()
    afternoon.say_and_check("wait")
    expect Name.all.map(name => afternoon.window.position(name)) == expected
  }
}
