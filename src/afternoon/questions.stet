// Putting a question to the drops that were named, or to the whole window.
part of afternoon

spec fn is_about(pane: Window, topic: Topic, subject: Subject) -> Bool {
  match subject {
    :place(place) => topic == :place(place)
    :feeling(feeling) => topic == :feeling(feeling)
    :raindrop(other) => topic == :name(other.name) and pane.raindrops.has(other)
  }
}

spec fn is_overhead(pane: Window, topic: Topic) -> Bool {
  topic is :name(name) and pane.position(name) == :sky
}

fn Afternoon.subject(self, topic: Topic) -> Subject {
  match topic {
    :place(place) => :place(place)
    :feeling(feeling) => :feeling(feeling)
    :name(name) if @window.position(name) == :sky => fail Absent.overhead(name)
    :name(name) => :raindrop(@window.raindrops[Int(name)])
  }
}

fn Afternoon.tell_stories(self, spots: [Spot], edit page: Page) {
  claim Page.quote.calls.size == spots.size
  claim before Page.quote(_, speech) {
    spots.get(Page.quote.calls.size) is some(spot)
      and speech == voice.autobiography(@window.inside(spot))
  }

  for spot in spots { page.quote(voice.autobiography(@window.inside(spot))) }
}

fn Afternoon.ask(self, spots: [Spot], subject: Subject, edit page: Page) {
  // Each drop gives its own answer in turn. Being asked with others only adds a label.
  claim Page.quote.calls.size == spots.size
  claim before Page.quote(_, speech) {
    spots.get(Page.quote.calls.size) is some(spot)
      and if spots.size == 1 {
        speech == [interview.answer(@window.inside(spot), subject)]
      } else {
        speech == ["{@label(spot)}: {interview.answer(@window.inside(spot), subject)}"]
      }
  }

  if spots is [only] {
    return page.quote([interview.answer(@window.inside(only), subject)])
  }

  for spot in spots { page.quote([@labelled_answer(spot, subject)]) }
}

fn Afternoon.labelled_answer(self, spot: Spot, subject: Subject) -> Text {
  "{@label(spot)}: {interview.answer(@window.inside(spot), subject)}"
}

fn Afternoon.ask_everyone(self, subject: Subject, edit page: Page) {
  // Each speaker is quoted in turn, and nothing else is.
  claim Page.quote.calls.size == @speakers(subject).size
  claim before Page.quote(_, speech) {
    @speakers(subject).get(Page.quote.calls.size) is some(spot)
      and speech == ["{@label(spot)}: {interview.answer(@window.inside(spot), subject)}"]
  }

  speakers = @speakers(subject)
  for spot in speakers { page.quote([@labelled_answer(spot, subject)]) }

  if speakers.is_empty() {
    page.narrate("Nobody on the glass knows anything about that.")
  } else if speakers.size < @window.wet_spots().size {
    page.narrate("Nobody else has anything to add.")
  }
}

// Returns the spots of the drops that answer a question to the whole window.
fn Afternoon.speakers(self, subject: Subject) -> List<Spot> {
  claim every spot: Spot {
    result.count_of(spot)
      == Int(any member in @window.inside(spot) { interview.knows_of(member, subject) })
  }

  @window.wet_spots().filter(spot => interview.concerns(@window.inside(spot), subject))
}
