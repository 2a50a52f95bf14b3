// One wet afternoon: carries out the player's commands, and narrates what happens.
import random
import ./commands { Command, Misheard, Party, Topic }
import ./descriptions { Part }
import ./english
import ./farewell
import ./interview { Subject }
import ./page { Page }
import ./places { Feeling, Place }
import ./raindrops { Name, Raindrop }
import ./voice
import ./window { Spot, Window }

part afternoon/help
part afternoon/lookup
part afternoon/nudges
part afternoon/questions
part afternoon/weather
part afternoon/who

const opening_drops = 7

pub type Afternoon {
  seed: u32,
  pub readonly window: Window,
  landing_spots: List<Spot>,  // where each raindrop will land, in the order of their names
  found: List<Name> = [],     // by the last `who`, including any that have reached the sill since
  pub readonly is_over: Bool = false,
}
  // There's one raindrop for each name, and the name finds it.
  claim @window.raindrops.size == Name.all.size
  claim every at, raindrop in @window.raindrops { Int(raindrop.name) == at }
  // Nobody is found before landing, so no landing can add to "them".
  claim every name in @found { @window.position(name) != :sky }

// All that's left to chance is settled here, so that nothing the player does can change a life.
pub fn Afternoon.new(seed: u32) -> Afternoon {
  var rng = random.new(seed), landing_spots = List<Spot>()
  var pane = Window.new(raindrops.shower(edit rng))
  for row in 0..landing_rows {
    for column in 0..window.columns { landing_spots.push(Spot { column, row }) }
  }

  rng.shuffle(edit landing_spots)
  for at, name in Name.all[..opening_drops] { pane.land(name, landing_spots[at]) }
  Afternoon { seed, window: pane, landing_spots }
}

pub fn Afternoon.opening(self) -> Page {
  var page = Page()
  page.narrate("WHEN RAINDROPS SAY WE")
  page.narrate(
    "It is wet afternoon number {@seed}, and you have nowhere to be. "
      + "The drops on the window look as if they have come a long way."
  )
  page.draw(@window)
  page.verbatim("Try: ask ada    then: nudge ada to bram    or: help")
  page
}

pub fn Afternoon.respond(edit self, line: [u8]) -> Page {
  claim commands.parse.calls.size == 1
  claim before Afternoon.obey(_, command, _) { commands.parse(line) returned command }
  claim if commands.parse returned _ { Afternoon.obey.calls.size == 1 }

  // No line ends the afternoon early, even one that's refused.
  claim if @is_over and not old @is_over {
    @window.is_clear() or commands.parse(line) returned :quit
  }

  // A line that's refused changes nothing.
  claim if commands.parse failed _ or Afternoon.obey failed _ { identical(self, old self) }

  var page = Page()
  @obey(commands.parse(line), edit page) catch e {
    match e {
      Misheard(misheard) => page.narrate(misheard.advice)
      Absent(:overhead(name)) => page.narrate("{name.title()} is still somewhere overhead.")
      Absent(:departed(name)) =>
        page.narrate("{name.title()} is on the sill, and has said goodbye.")
      Absent(:them) => page.narrate("Them? Find somebody first, as in: who loved the sea")
    }
  }

  page
}

fn Afternoon.obey(edit self, command: Command, edit page: Page) {
  spec pane = old @window
  spec them = (old self).them()

  // A question is put once to the drops that were named, about the topic that was found. It's
  // refused only if one of them isn't on the glass, or if it's about a raindrop that hasn't landed.
  claim if command is :ask(parties, topic) {
    succeeds == ((old self).are_present(parties) and not is_overhead(pane, topic))
      and Afternoon.ask.calls.size == Int(succeeds)
  }

  claim before Afternoon.ask(asker, spots, subject, _) {
    command is :ask(parties, topic)
      and identical(asker.window, pane)
      and are_drops_of(pane, (old self).meant_by(parties), spots)
      and is_about(pane, topic, subject)
  }

  // So is a request for life stories.
  claim if command is :interview(parties) {
    succeeds == (old self).are_present(parties)
      and Afternoon.tell_stories.calls.size == Int(succeeds)
  }

  claim before Afternoon.tell_stories(asker, spots, _) {
    command is :interview(parties)
      and identical(asker.window, pane)
      and are_drops_of(pane, (old self).meant_by(parties), spots)
  }

  // Nobody else speaks at either, and at a refusal nobody does.
  claim if succeeds and command is :ask(parties, _) | :interview(parties) and parties.size > 0 {
    Page.quote.calls.size == (old self).drops_of(parties).size
  }

  claim if fails { Page.quote never called }

  // The whole window is asked about the topic that was found.
  claim if command is :ask_everyone(topic) and not is_overhead(pane, topic) {
    succeeds and Afternoon.ask_everyone.calls.size == 1
  }

  claim before Afternoon.ask_everyone(_, subject, _) {
    command is :ask_everyone(topic) and is_about(pane, topic, subject)
  }

  // `who` moves nothing, and is refused only for a name that's overhead. It reports exactly those
  // who fit and the others in their drops, and "them" is then the ones who fit.
  claim if command is :who(parts) {
    identical(@window, pane) and fails == mentions_overhead(pane, parts)
  }

  claim if succeeds and command is :who(parts) {
    are_found_by(pane, parts, @them()) and findings.calls.size == 1
  }

  claim before findings(parts, found, brought) {
    command == :who(parts)
      and are_found_by(pane, parts, found)
      and brought == pane.companions(found)
  }

  // After any other command, "them" has gained nobody, and has lost just those on the sill.
  claim if command is not :who(_) {
    every name: Name {
      @them().has(name) == (them.has(name) and @window.position(name) != :sill)
    }
  }

  // `nudge them` leaves one drop of exactly them and the others in their drops.
  claim if command == :merge([:them]) and them.first() is some(first) {
    succeeds and @window.position(first) is :glass(_) and every name: Name {
      (@window.position(name) == @window.position(first))
        == (them.has(name) or pane.companions(them).has(name))
    }
  }

  // Only a nudge or a wait moves or joins drops.
  claim if command is not :merge(_) | :send_down(_) | :wait { identical(@window, pane) }

  // The puddle speaks for all of the rain, as soon as it's all on the sill, and that's the end.
  claim before farewell.last_word(members) { identical(members, pane.raindrops) }
  claim if succeeds { farewell.last_word.calls.size == Int(@window.is_clear()) }
  claim if succeeds {
    @is_over == (old @is_over or command is :quit or @window.is_clear())
  }

  claim if fails { identical(self, old self) }

  match command {
    :look => page.draw(@window)
    :wait => @wait(edit page)
    :help => page.verbatim(help)
    :topics => list_topics(edit page)
    :quit => {
      page.narrate("You draw the curtain. Behind it, very quietly, the talk goes on.")
      @is_over = true
    }
    :interview(parties) => @tell_stories(@drops_of(parties), edit page)
    :ask(parties, topic) => @ask(@drops_of(parties), @subject(topic), edit page)
    :ask_everyone(topic) => @ask_everyone(@subject(topic), edit page)
    :who(parts) => @search(parts, edit page)
    :merge(parties) => @merge(@drops_of(parties), edit page)
    :send_down(party) => @send_down(@drops_of([party]), edit page)
  }

  if @window.is_clear() {
    page.narrate(
      "The glass is clear, and the sun comes out. The puddle on the sill has one thing to add."
    )
    page.quote(farewell.last_word(@window.raindrops))
    @is_over = true
  } else if command is :wait {
    page.draw(@window)
  }
}
