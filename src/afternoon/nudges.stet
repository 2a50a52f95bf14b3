// Nudging drops together, or down to the sill.
part of afternoon

// `nudge them` leaves one drop of exactly them and the others in their drops.
spec fn Turn.nudges_them_into_one_drop(self, later: Afternoon, is_obeyed: Bool) -> Bool {
  them = @earlier.them()
  pane = later.window
  if @command == :merge([:them]) and them.first() is some(first) {
    is_obeyed and pane.position(first) is :glass(_) and every name: Name {
      (pane.position(name) == pane.position(first))
        == (them.has(name) or @earlier.window.companions(them).has(name))
    }
  }
}

spec fn is_at_any(pane: Window, name: Name, spots: [Spot]) -> Bool {
  pane.position(name) is :glass(spot) and spots.has(spot)
}

fn Afternoon.merge(edit self, spots: [Spot], edit page: Page) {
  spec pane = old @window
  claim identical(self, Afternoon { ..old self, window: @window })
  claim identical(@window.raindrops, pane.raindrops)

  // Those at the spots end up in one drop, with nobody else, and no others move.
  claim every name: Name {
    if is_at_any(pane, name, spots) {
      @window.position(name) is :glass(_)
    } else {
      @window.position(name) == pane.position(name)
    }
  }

  claim every name: Name, other: Name {
    if is_at_any(pane, name, spots) {
      (@window.position(other) == @window.position(name)) == is_at_any(pane, other, spots)
    }
  }

  if spots.size < 2 {
    return page.narrate("That is one drop already. It wobbles politely.")
  }

  labels = english.listed(spots.map(spot => @label(spot)))
  var meeting = spots[0]
  for at in 1..spots.size {
    invariant spots[..at].has(meeting)
    invariant every name: Name {
      @window.position(name)
        == if is_at_any(pane, name, spots[..at]) { :glass(meeting) } else { pane.position(name) }
    }

    meeting = @window.merge(meeting, spots[at])
  }

  page.narrate("{labels} tremble, touch, and are one drop. It clears its throat.")
  page.quote(voice.autobiography(@window.inside(meeting)))
}

// The lowest goes first, so that no drop is swept away before its turn.
fn Afternoon.send_down(edit self, spots: [Spot], edit page: Page) {
  claim @adds_nobody_to(old self)

  for spot in spots.sorted_by(start => (-start.row, start.column)) {
    @slide_down(spot, window.rows, edit page)
  }
}
