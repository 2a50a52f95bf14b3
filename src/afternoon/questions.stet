// Putting a question to the drops that were named, or to the whole window.
part of afternoon

spec fn is_about(pane: Window, topic: Topic, subject: Subject) -> Bool {
  match subject {
    :place(place) => topic == :place(place)
    :feeling(feeling) => topic == :feeling(feeling)
    :raindrop(other) => topic == :name(other.name) and pane.raindrops.has(other)
  }
}

spec fn is_overhead(pane: Window, topic: Topic) -> Bool {
  topic is :name(name) and pane.position(name) == :sky
}

fn Afternoon.subject(self, topic: Topic) -> Subject {
  match topic {
    :place(place) => :place(place)
    :feeling(feeling) => :feeling(feeling)
    :name(name) if @window.position(name) == :sky => fail Absent.overhead(name)
    :name(name) => :raindrop(@window.raindrops[Int(name)])
  }
}

// Life stories are asked for once, and refused only if one of those named isn't on the glass.
spec fn Turn.tells_stories_once(self, is_obeyed: Bool) -> Bool {
  if @command is :interview(parties) {
    is_obeyed == @earlier.are_present(parties)
      and Afternoon.tell_stories.calls.size == Int(is_obeyed)
  }
}

// They're told by the drops that were named, as those were at the start of the turn.
spec fn Turn.wants_stories_of(self, now: Afternoon, spots: [Spot]) -> Bool {
  @command is :interview(parties)
    and identical(now.window, @earlier.window)
    and are_drops_of(@earlier.window, @earlier.meant_by(parties), spots)
}

fn Afternoon.tell_stories(self, spots: [Spot], edit page: Page) {
  claim Page.quote.calls.size == spots.size
  claim before Page.quote(_, speech) {
    spots.get(Page.quote.calls.size) is some(spot)
      and speech == voice.autobiography(@window.inside(spot))
  }

  for spot in spots { page.quote(voice.autobiography(@window.inside(spot))) }
}

// A question is put once. It's refused only if one of those named isn't on the glass, or if it's
// about a raindrop that hasn't landed.
spec fn Turn.asks_named_drops_once(self, is_obeyed: Bool) -> Bool {
  if @command is :ask(parties, topic) {
    is_obeyed == (@earlier.are_present(parties) and not is_overhead(@earlier.window, topic))
      and Afternoon.ask.calls.size == Int(is_obeyed)
  }
}

// It goes to the drops that were named, and is about the topic that was found.
spec fn Turn.is_put_to(self, now: Afternoon, spots: [Spot], subject: Subject) -> Bool {
  @command is :ask(parties, topic)
    and identical(now.window, @earlier.window)
    and are_drops_of(@earlier.window, @earlier.meant_by(parties), spots)
    and is_about(@earlier.window, topic, subject)
}

// Just the named drops answer or tell their stories, and at a refusal nobody speaks.
spec fn Turn.lets_nobody_else_speak(self, is_obeyed: Bool) -> Bool {
  if not is_obeyed {
    Page.quote never called
  } else if @command is :ask(parties, _) | :interview(parties) and parties.size > 0 {
    @earlier.drops_of(parties) returns spots and Page.quote.calls.size == spots.size
  }
}

fn Afternoon.ask(self, spots: [Spot], subject: Subject, edit page: Page) {
  // Each drop gives its own answer in turn. Being asked with others only adds a label.
  claim Page.quote.calls.size == spots.size
  claim before Page.quote(_, speech) {
    spots.get(Page.quote.calls.size) is some(spot)
      and if spots.size == 1 {
        speech == [interview.answer(@window.inside(spot), subject)]
      } else {
        speech == ["{@label(spot)}: {interview.answer(@window.inside(spot), subject)}"]
      }
  }

  if spots is [only] {
    return page.quote([interview.answer(@window.inside(only), subject)])
  }

  for spot in spots { page.quote([@labelled_answer(spot, subject)]) }
}

fn Afternoon.labelled_answer(self, spot: Spot, subject: Subject) -> Text {
  "{@label(spot)}: {interview.answer(@window.inside(spot), subject)}"
}

// The whole window is asked once, unless the topic is a raindrop that hasn't landed.
spec fn Turn.asks_whole_window_once(self, is_obeyed: Bool) -> Bool {
  if @command is :ask_everyone(topic) and not is_overhead(@earlier.window, topic) {
    is_obeyed and Afternoon.ask_everyone.calls.size == 1
  }
}

// It's asked about the topic that was found.
spec fn Turn.is_put_to_window(self, subject: Subject) -> Bool {
  @command is :ask_everyone(topic) and is_about(@earlier.window, topic, subject)
}

fn Afternoon.ask_everyone(self, subject: Subject, edit page: Page) {
  // Each speaker is quoted in turn, and nothing else is.
  claim Page.quote.calls.size == @speakers(subject).size
  claim before Page.quote(_, speech) {
    @speakers(subject).get(Page.quote.calls.size) is some(spot)
      and speech == ["{@label(spot)}: {interview.answer(@window.inside(spot), subject)}"]
  }

  speakers = @speakers(subject)
  for spot in speakers { page.quote([@labelled_answer(spot, subject)]) }

  if speakers.is_empty() {
    page.narrate("Nobody on the glass knows anything about that.")
  } else if speakers.size < @window.wet_spots().size {
    page.narrate("Nobody else has anything to add.")
  }
}

// Returns the spots of the drops that answer a question to the whole window.
fn Afternoon.speakers(self, subject: Subject) -> List<Spot> {
  claim every spot: Spot {
    result.count_of(spot)
      == Int(any member in @window.inside(spot) { interview.knows_of(member, subject) })
  }

  @window.wet_spots().filter(spot => interview.concerns(@window.inside(spot), subject))
}
