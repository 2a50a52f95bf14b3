import ../refusals
import ../samples { Spelling }

// Asking one drop.

test "a raindrop can be talked about once it has landed, and after it has gone" {
  var afternoon = Afternoon(1)
  expect afternoon.say("ask bram about zed") == refusals.overhead("Zed")
  _ = afternoon.say("nudge cleo down")
  expect afternoon.say("ask bram about cleo")
    == "I once hung from the roof of a cave. So did Cleo, who loved the echo."
}

test "a drop that's asked where it has been tells its life story" {
  var afternoon = Afternoon(4)
  expect afternoon.say(each("ask ada where have you been?", "ask ada where she came from"))
    == "I am Ada. I rose from the sea, and found it repetitive. "
      + "I crossed the hills in a long grey cloud, and thought it a kind of queue. "
      + "I fell past the church clock, and jumped when it struck. "
      + "I once turned a mill wheel, and dared not look down."
  expect afternoon.say("ask zed where have you been") == refusals.overhead("Zed")
  _ = afternoon.say("nudge ada bram cleo")
  expect afternoon.say("ask bram where have you been") == afternoon.say("ask bram")
}

test "a plain question is answered about its topic, or refused" {
  var afternoon = Afternoon(4)
  sea = "I rose from the sea, and found it repetitive."
  expect afternoon.say("ask ada did you love the sea?") == sea
  expect afternoon.say("ask ada did zed love the sea?") == sea  // Zed hasn't landed.
  expect afternoon.say("ask ada about the frogs and the sea")
    == "I never lifted off a marsh at dawn."
  expect afternoon.say("ask ada do you love eli")
    == "I rose from the sea. So did Eli, who loved the salt."
  expect afternoon.say("ask everyone did you love the mill")
    == "Cleo: I once turned a mill wheel, and took pride in the bread. "
      + "Ada: I once turned a mill wheel, and dared not look down. "
      + "Nobody else has anything to add."
  expect afternoon.say("ask ada about your first memory") == refusals.no_topic
}

test "a mark beside whoever is asked doesn't get a question refused" {
  var afternoon = Afternoon(4)
  line = each(
    "ask ada: did you love the sea?",
    "ask Ada—did you love the sea?",
    "ask “Ada” about the sea",
    "ask Ada's drop about the sea",
  )
  expect afternoon.say(line) == "I rose from the sea, and found it repetitive."
  expect afternoon.say("ask everyone: did you love the mill?")
    == afternoon.say("ask about the mill")
}

test "marks hide no place, but an initial with a mark is no topic, and nor is o'clock" {
  var afternoon = Afternoon(4)
  expect afternoon.say("and ask “Ada”—the sea's salt?")
    == "I rose from the sea, and found it repetitive."
  expect afternoon.say("ask ada about {each("b;", "five o'clock")}") == refusals.no_topic
}

test "a missing topic is refused first, then an absent drop, and then a topic that's overhead" {
  var afternoon = Afternoon(4)
  expect afternoon.say("ask zed about pizza") == refusals.no_topic
  expect afternoon.say("ask hob about zed") == refusals.overhead("Hob")
}

test "a plural or a singular doesn't hide a place" {
  var afternoon = Afternoon(4)
  expect afternoon.say("ask ada did you love the clouds?")
    == "I crossed the hills in a long grey cloud, and thought it a kind of queue."
  expect afternoon.say("ask ada about a frog") == "I never lifted off a marsh at dawn."
  expect afternoon.say("ask ada about snowmen") == "I never held up the nose of a snowman."
  expect afternoon.say("ask ada about a tooth") == "I never passed through a dinosaur."
  expect afternoon.say("ask everyone about churches")
    == "Cleo: I fell past the church clock, and loved being on time. "
      + "Ada: I fell past the church clock, and jumped when it struck. "
      + "Nobody else has anything to add."
}

test "Fern is the raindrop, leaves and speech name nothing, and well is the place" {
  var afternoon = Afternoon(4)
  expect afternoon.say("ask ada about fern")
    == "I rose from the sea. So did Fern, who loved the salt. "
      + "I crossed the hills in a long grey cloud. So did Fern, who thought it a kind of queue."
  expect afternoon.say("ask ada about ferns") == "I never passed through a dinosaur."
  expect afternoon.say("ask ada who leaves first") == refusals.no_topic
  expect afternoon.say("ask ada for a speech") == refusals.no_topic
  expect afternoon.say("ask ada well, did you love the sea?")
    == "I never lay at the bottom of a well."
}

test "on any afternoon, the drop that was named answers about the topic that was named" (
  seed: u32,
) {
  var afternoon = partly_played(seed), rng = random.new(seed)
  before = copy afternoon
  subjects = before.subjects()
  for name in Name.all {
    position = before.window.position(name)
    drop = before.those_at(position)
    (word, subject) = subjects[rng.below(subjects.size)]
    story = afternoon.say("ask {name.name}")
    answer = afternoon.say("ask {name.name[..1]} about {word}")
    match position {
      :glass(_) => {
        expect story == voice.autobiography(drop).join(" ")
        expect answer == interview.answer(drop, subject)
      }
      :sky => {
        expect story == refusals.overhead(name.title()) and answer == story
        expect afternoon.say("ask about {name.name}") == story
      }
      :sill => {
        expect story == refusals.on_sill(name.title()) and answer == story
      }
    }

    expect afternoon == before
  }
}

// Asking several drops.

test "drops that are asked together each answer, even one that knows nothing of the topic" {
  var afternoon = Afternoon(4)
  expect afternoon.say("ask ada and bram about fear")
    == "Ada: I took fright. I fell past the church clock, and jumped when it struck. "
      + "I once turned a mill wheel, and dared not look down. "
      + "Bram: I took fright. I dripped through an oak, and dreaded every edge."
  expect afternoon.say("ask dot, cleo and a: did you love the seas?")
    == "Dot: I never rose from the sea. "
      + "Cleo: I rose from the sea, and loved the salt. "
      + "Ada: I rose from the sea, and found it repetitive."
  expect afternoon.say("ask bram and ada")
    == "{afternoon.say("ask bram")} {afternoon.say("ask ada")}"
}

test "a name that isn't in a list straight after the verb is a topic" {
  var afternoon = Afternoon(4)
  expect afternoon.say(each("ask ada bram", "ask ada, bram", "ask ada about bram and cleo"))
    == "I rose from the sea. So did Bram, who loved the salt. "
      + "I crossed the hills in a long grey cloud. So did Bram, who thought it a kind of queue."
}

test "a drop that's asked by two of its names answers once" {
  var afternoon = Afternoon(4)
  _ = afternoon.say("nudge ada bram")
  both = "Both of us rose from the sea: Bram loved the salt, but Ada found it repetitive."
  expect afternoon.say("ask bram, cleo and ada about the sea")
    == "Ada's drop of two: {both} Cleo: I rose from the sea, and loved the salt."
  expect afternoon.say("ask ada and bram about the sea") == both
}

test "a question to several drops is refused once, and then nobody answers" {
  var afternoon = Afternoon(4)
  expect afternoon.say("ask ada and bram about pizza") == refusals.no_topic
  expect afternoon.say("ask ada and zed about the sea") == refusals.overhead("Zed")
  expect afternoon.say("ask ada and bram about zed") == refusals.overhead("Zed")
}

test "nobody answers if there's a slip among those who are asked" {
  var afternoon = Afternoon(4)
  _ = afternoon.say("who remembers the mill")
  before = copy afternoon
  line = each(
    "ask ada and brm and cleo about the sea",
    "ask ada, brm and cleo",
    "ask zed and brm about the sea",
    "ask and ada and brm",
    "ask ada and the sea",
  )
  expect afternoon.say(line) == refusals.ask_whom
  expect afternoon == before
  expect afternoon.say("ask ada did you and bram love the sea?")
    == "I rose from the sea, and found it repetitive."
}

// A plain model of a question to several, made from what each replies when it's asked alone.
fn Afternoon.expected_of_several(edit self, names: [Name], question: Str) -> Text {
  replies = names.map(name => @say("ask {name.name}{question}"))
  if names.find_where(name => @window.position(name) is not :glass(_)) is some(absent) {
    return replies[absent]
  }

  spots = names.map(name => @spot_of(name))
  is_refused = replies[0] == refusals.ask_whom
    or replies[0] == refusals.no_topic
    or Name.all.any(name => replies[0] == refusals.overhead(name.title()))
  if is_refused or spots.all(spot => spot == spots[0]) { return replies[0] }

  is_story = question is "" | "?" | " where have you been"
  var said = List<Text>()
  for at, spot in spots {
    if spots[..at].has(spot) { continue }
    said.push(if is_story { replies[at] } else { "{@label(spot)}: {replies[at]}" })
  }

  said.join(" ")
}

// Lists names in one of the ways that a player might, always with "and" before the last.
fn typed_list(names: [Name], edit rng: random.Rng) -> Text {
  gaps: List<Text> = [" and ", ", AND ", "—and—", ", ", ",", " ", "; "]
  var typed = ""
  for at, name in names {
    if at > 0 {
      typed.add(gaps[rng.below(if at == names.size - 1 { 3 } else { gaps.size })])
    }

    typed.add(Spelling.all[rng.below(Spelling.all.size)].of(name))
  }

  typed
}

test "on any afternoon, drops asked together each say what they would alone, once" (seed: u32) {
  var afternoon = partly_played(seed), rng = random.new(seed)
  before = copy afternoon

  // Two may be absent. The rest are on the glass, so that most questions get an answer.
  var choices = Name.all.filter(name => before.window.position(name) is :glass(_))
  for _ in 0..2 { choices.push(Name.all[rng.below(Name.all.size)]) }
  other = choices[rng.below(choices.size)].name
  place = Place.all[rng.below(Place.all.size)].name
  questions: List<Text> = [
    "",
    "?",
    " where have you been",
    " about",
    " about a pizza",
    " about fear",
    " about zed",
    ": did {other} love the {place}?",
    " and the {place}",
    " where was the {place}",
    " {other}",
    " about {other[..1]}",
    " about {other} and ada",
  ]

  for question in questions {
    names = List.filled_by(2 + rng.below(4), _ => choices[rng.below(choices.size)])
    expected = afternoon.expected_of_several(names, question)
    expect afternoon.say("ask {typed_list(names, edit rng)}{question}") == expected
    expect afternoon == before
  }
}

// Asking the whole window.

test "a question to the whole window is answered by those that it concerns" {
  var afternoon = Afternoon(1)
  _ = afternoon.say("nudge ada to bram")
  expect afternoon.say("ask about the cave")
    == "Ada's drop of two: One of us, Bram, once hung from the roof of a cave, and found the stalactite slow going. "
      + "Cleo: I once hung from the roof of a cave, and loved the echo. "
      + "Nobody else has anything to add."
  expect afternoon.say("ask about the comet") == "Nobody on the glass knows anything about that."
}

test "when every drop has spoken up, the narrator adds nothing" {
  var afternoon = Afternoon(4)
  _ = afternoon.say("nudge a b c d e f g")
  topic = each("the sea", "love", "gus")
  answer = afternoon.say("ask ada about {topic}")
  expect afternoon.say("ask about {topic}") == "Ada's drop of seven: {answer}"
}

test "nobody speaks up from the sill or the sky" {
  var afternoon = Afternoon(4)
  for line in ["nudge a b c d e f g", "nudge ada down"] { _ = afternoon.say(line) }
  expect afternoon.say("ask about {each("the sea", "love", "gus")}")
    == "Nobody on the glass knows anything about that."
  expect not afternoon.is_over
}

fn bears_on(subject: Subject, place: Place, feeling: Feeling) -> Bool {
  subject == :place(place)
    or subject == :feeling(feeling)
    or (subject is :raindrop(other) and other.memories.has(place))
}

// A plain model of a question to the whole window, which reads the glass like a page.
fn Afternoon.expected_chorus(self, subject: Subject) -> Text {
  var said = List<Text>(), is_anyone_silent = false
  for row in 0..window.rows {
    for column in 0..window.columns {
      drop = @those_at(:glass(Spot { column, row }))
      if drop.any(member => member.memories.any((place, felt) => bears_on(subject, place, felt))) {
        company: Text = if drop.size == 1 { "" } else { "'s drop of {english.number(drop.size)}" }
        said.push("{drop[0].name.title()}{company}: {interview.answer(drop, subject)}")
      } else if drop.size > 0 {
        is_anyone_silent = true
      }
    }
  }

  if said.is_empty() { return "Nobody on the glass knows anything about that." }
  if is_anyone_silent { said.push("Nobody else has anything to add.") }
  said.join(" ")
}

test "on any afternoon, just the drops that know of a topic speak up, from the top down" (
  seed: u32,
) {
  var afternoon = partly_played(seed)
  for (word, subject) in afternoon.subjects() {
    expected = afternoon.expected_chorus(subject)
    expect afternoon.say("ask about {word}") == expected
  }
}
