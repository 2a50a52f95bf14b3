// Finding the raindrops that fit a description, who are then "them".
part of afternoon

spec fn mentions_overhead(pane: Window, parts: [Part]) -> Bool {
  any part in parts {
    part.experience is :compared(_, name, _) and pane.position(name) == :sky
  }
}

// Just the raindrops on the glass that fit every part are listed, once each. Which drop they're in
// doesn't come into it.
spec fn are_found_by(pane: Window, parts: [Part], names: [Name]) -> Bool {
  every name: Name {
    names.count_of(name) == Int(
      pane.position(name) is :glass(_)
        and pane.raindrops.get(Int(name)) is some(raindrop)
        and every part in parts { part.is_true_of(raindrop, pane.raindrops) }
    )
  }
}

// `who` is refused only for a name that's overhead. Otherwise it reports once, and "them" is then
// exactly those who fit.
spec fn Turn.finds_those_who_fit(self, later: Afternoon, is_obeyed: Bool) -> Bool {
  if @command is :who(parts) {
    is_obeyed != mentions_overhead(@earlier.window, parts)
      and if is_obeyed {
        are_found_by(@earlier.window, parts, later.them()) and findings.calls.size == 1
      }
  }
}

fn Afternoon.search(edit self, parts: [Part], edit page: Page) {
  claim if fails { identical(self, old self) }

  for part in parts {
    if part.experience is :compared(_, name, _) and @window.position(name) == :sky {
      fail Absent.overhead(name)
    }
  }

  @found = @who_fits(parts)
  page.narrate(findings(parts, @found, @window.companions(@found)))
}

fn Afternoon.who_fits(self, parts: [Part]) -> List<Name> {
  claim are_found_by(@window, parts, result)

  rain = @window.raindrops
  Name.all.filter(
    name => @window.position(name) is :glass(_)
      and parts.all(part => part.fits(rain[Int(name)], rain))
  )
}

// The report is of exactly those who fit, and the others in their drops.
spec fn Turn.is_reported_by(self, parts: [Part], found: [Name], brought: [Name]) -> Bool {
  @command == :who(parts)
    and are_found_by(@earlier.window, parts, found)
    and brought == @earlier.window.companions(found)
}

fn findings(parts: [Part], found: [Name], brought: [Name]) -> Text {
  echo = parts.map(part => part.echo()).join(" and ")
  names: Text = if found.is_empty() { "nobody" } else { voice.roll_call(found) }
  report = "You look for those who {echo}, and find {names}."
  if brought.is_empty() { return report }
  "{report} A nudge would bring {voice.roll_call(brought)} too."
}

// After any other command, "them" has gained nobody, and has lost just those on the sill.
spec fn Turn.keeps_them_unless_who(self, later: Afternoon) -> Bool {
  @command is :who(_) or every name: Name {
    later.them().has(name) == (@earlier.them().has(name) and later.window.position(name) != :sill)
  }
}

fn Afternoon.them(self) -> List<Name> { @found.filter(name => @window.position(name) is :glass(_)) }

// Nobody has been added to "them", by being found or by coming back from the sill.
spec fn Afternoon.adds_nobody_to(self, earlier: Afternoon) -> Bool {
  @found == earlier.found and every name: Name {
    if earlier.window.position(name) == :sill { @window.position(name) == :sill }
  }
}
