// One wet afternoon: carries out the player's commands, and narrates what happens.
import random
import ./commands { Command, Misheard, Party, Topic }
import ./descriptions { Part }
import ./english
import ./farewell
import ./interview { Subject }
import ./page { Page }
import ./places { Feeling, Place }
import ./raindrops { Name, Raindrop }
import ./voice
import ./window { Spot, Window }

part afternoon/help
part afternoon/lookup
part afternoon/nudges
part afternoon/questions
part afternoon/weather
part afternoon/who

const opening_drops = 7

pub type Afternoon {
  seed: u32,
  pub readonly window: Window,
  landing_spots: List<Spot>,  // where each raindrop will land, in the order of their names
  found: List<Name> = [],     // by the last `who`, including any that have reached the sill since
  pub readonly is_over: Bool = false,
}
  // There's one raindrop for each name, and the name finds it.
  claim @window.raindrops.size == Name.all.size
  claim every at, raindrop in @window.raindrops { Int(raindrop.name) == at }
  // Nobody is found before landing, so no landing can add to "them".
  claim every name in @found { @window.position(name) != :sky }

// All that's left to chance is settled here, so that nothing the player does can change a life.
pub fn Afternoon.new(seed: u32) -> Afternoon {
  var rng = random.new(seed), landing_spots = List<Spot>()
  var pane = Window.new(raindrops.shower(edit rng))
  for row in 0..landing_rows {
    for column in 0..window.columns { landing_spots.push(Spot { column, row }) }
  }

  rng.shuffle(edit landing_spots)
  for at, name in Name.all[..opening_drops] { pane.land(name, landing_spots[at]) }
  Afternoon { seed, window: pane, landing_spots }
}

pub fn Afternoon.opening(self) -> Page {
  var page = Page()
  page.narrate("WHEN RAINDROPS SAY WE")
  page.narrate(
    "It is wet afternoon number {@seed}, and you have nowhere to be. "
      + "The drops on the window look as if they have come a long way."
  )
  page.draw(@window)
  page.verbatim("Try: ask ada    then: nudge ada to bram    or: help")
  page
}

pub fn Afternoon.respond(edit self, line: [u8]) -> Page {
  claim commands.parse.calls.size == 1
  claim before Afternoon.obey(_, command, _) { commands.parse(line) returned command }
  claim if commands.parse returned _ { Afternoon.obey.calls.size == 1 }

  // No line ends the afternoon early, even one that's refused.
  claim if @is_over and not old @is_over {
    @window.is_clear() or commands.parse(line) returned :quit
  }

  // A line that's refused changes nothing.
  claim if commands.parse failed _ or Afternoon.obey failed _ { identical(self, old self) }

  var page = Page()
  @obey(commands.parse(line), edit page) catch e {
    match e {
      Misheard(misheard) => page.narrate(misheard.advice)
      Absent(:overhead(name)) => page.narrate("{name.title()} is still somewhere overhead.")
      Absent(:departed(name)) =>
        page.narrate("{name.title()} is on the sill, and has said goodbye.")
      Absent(:them) => page.narrate("Them? Find somebody first, as in: who loved the sea")
    }
  }

  page
}

// A command, and the afternoon as it was when the command was given. Turn's methods are the rules
// that `obey` keeps, and each stands beside the function that it concerns.
spec data Turn { command: Command, earlier: Afternoon }

fn Afternoon.obey(edit self, command: Command, edit page: Page) {
  spec turn = Turn { command, earlier: old self }
  claim turn.tells_stories_once(succeeds)
  claim turn.asks_named_drops_once(succeeds)
  claim turn.asks_whole_window_once(succeeds)
  claim turn.lets_nobody_else_speak(succeeds)
  claim turn.finds_those_who_fit(self, succeeds)
  claim turn.keeps_them_unless_who(self)
  claim turn.nudges_them_into_one_drop(self, succeeds)
  claim turn.ends_with_the_puddle(self, succeeds)
  claim before Afternoon.tell_stories(now, spots, _) { turn.wants_stories_of(now, spots) }
  claim before Afternoon.ask(now, spots, subject, _) { turn.is_put_to(now, spots, subject) }
  claim before Afternoon.ask_everyone(_, subject, _) { turn.is_put_to_window(subject) }
  claim before findings(parts, found, brought) { turn.is_reported_by(parts, found, brought) }
  claim before farewell.last_word(members) { identical(members, old @window.raindrops) }

  // Only a nudge or a wait moves or joins drops, and a refusal changes nothing.
  claim if command is not :merge(_) | :send_down(_) | :wait { identical(@window, old @window) }
  claim if fails { identical(self, old self) }

  match command {
    :look => page.draw(@window)
    :wait => @wait(edit page)
    :help => page.verbatim(help)
    :topics => list_topics(edit page)
    :quit => {
      page.narrate("You draw the curtain. Behind it, very quietly, the talk goes on.")
      @is_over = true
    }
    :interview(parties) => @tell_stories(@drops_of(parties), edit page)
    :ask(parties, topic) => @ask(@drops_of(parties), @subject(topic), edit page)
    :ask_everyone(topic) => @ask_everyone(@subject(topic), edit page)
    :who(parts) => @search(parts, edit page)
    :merge(parties) => @merge(@drops_of(parties), edit page)
    :send_down(party) => @send_down(@drops_of([party]), edit page)
  }

  if @window.is_clear() {
    page.narrate(
      "The glass is clear, and the sun comes out. The puddle on the sill has one thing to add."
    )
    page.quote(farewell.last_word(@window.raindrops))
    @is_over = true
  } else if command is :wait {
    page.draw(@window)
  }
}

// The puddle speaks as soon as all of the rain is on the sill, and that's the end.
spec fn Turn.ends_with_the_puddle(self, later: Afternoon, is_obeyed: Bool) -> Bool {
  if is_obeyed {
    farewell.last_word.calls.size == Int(later.window.is_clear())
      and later.is_over == (@earlier.is_over or @command is :quit or later.window.is_clear())
  }
}
