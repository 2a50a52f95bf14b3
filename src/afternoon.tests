// Returns the reply to a line, without its layout.
fn Afternoon.say(edit self, line: [u8]) -> Text {
  printed = @respond(line).lines.join(" ")
  printed.words().list().join(" ")
}

test "an afternoon opens with seven separate drops" (seed: u32) {
  afternoon = Afternoon(seed)
  for name in Name.all[..7] {
    expect afternoon.window.inside(afternoon.spot_of(name)).size == 1
  }

  expect afternoon.spot_of(:hob) fails :overhead(:hob)
}

fn toasts_in(reply: Str) -> List<Text> {
  reply.split_text(". ").filter(part => part.starts_with("For ")).map(part => "{part}.")
}

// Plays some lines, and returns the toasts in the reply to the last.
fn toasts_after(seed: u32, lines: [Text]) -> List<Text> {
  var afternoon = Afternoon(seed), reply = ""
  for line in lines { reply = afternoon.say(line) }
  toasts_in(reply)
}

test "raindrops that are remembered for the same thing share the first one's toast" {
  expect toasts_after(7, ["nudge ada bram dot gus", "nudge ada down"]) == [
    "For Ada and Dot, who once sat in a forgotten cup of tea, and liked going slowly cold: "
      + "we can almost remember it ourselves.",
    "For Bram, who once held up the nose of a snowman, and dreaded the sun: "
      + "you may shut your eyes for this bit.",
    "For Gus, who once ripened inside a peach, and thought August would never end: "
      + "your sighs will be missed.",
  ]
  expect toasts_after(21, ["nudge eli to ada", "nudge eli down"]) == [
    "For Ada and Eli, who once passed through a dinosaur, and found her gentle: "
      + "we can almost remember it ourselves.",
  ]
  expect toasts_after(17, ["nudge c d e f g", "nudge cleo down"]) == [
    "For Bram, who once gave a baby its first bath, and loved the kicking: "
      + "tell it again on the way down.",
    "For Cleo, who spent a night as ice, and feared never thawing: the rest is only a step.",
    "For Dot and Fern, who once lay at the bottom of a well, and believed in every wish: "
      + "we can almost remember it ourselves.",
    "For Eli and Gus, who did a turn in a rainbow, and loved being green: keep hold of that.",
  ]
}

test "a shared toast lists every name, and the later toasts keep their wishes" {
  var lines = List<Text>.filled(9, "wait")
  lines += ["nudge a b d e g h j m n s u x y", "nudge ada down"]
  expect toasts_after(45, lines) == [
    "For Ada, who once turned a mill wheel, and felt it went in circles: "
      + "something is about to happen.",
    "For Bram, Dot, Uma and Yara, who once sat in a forgotten cup of tea, "
      + "and liked going slowly cold: keep hold of that.",
    "For Eli, who once shot out of the top of a whale, and had expected to go higher: "
      + "may the gutter surprise you.",
    "For Gus, who lifted off a marsh at dawn, and adored the frogs: you had the right idea.",
    "For Hob, who once gave a baby its first bath, and loved the kicking: we are sweeter for it.",
    "For Jude, who once passed through a dinosaur, and found her gentle: "
      + "tell it again on the way down.",
    "For Mab, who once played the sky in a child's painting, and felt proud of the blue: "
      + "we can almost remember it ourselves.",
    "For Ned, who once hung from the roof of a cave, and loved the echo: keep hold of that.",
    "For Sol, who once blurred the last word of a letter, and thought it an improvement: "
      + "may it happen again.",
    "For Xan, who slid off a red umbrella, and shrieked at the brink: it never did catch you.",
  ]
}

test "a toast is shared with one that's taken in on the way down, and when a drop slides" {
  expect toasts_after(352, ["nudge bram dot eli", "nudge dot down"]) == [
    "For Ada and Bram, who once lay at the bottom of a well, and believed in every wish: "
      + "we are sweeter for it.",
    "For Dot, who once sat in a forgotten cup of tea, and got tired of waiting: "
      + "thank you for staying to the end.",
    "For Eli, who slid off a red umbrella, and shrieked at the brink: we have got you.",
  ]
  expect toasts_after(118, ["nudge fern bram ada", "wait", "wait"]) == [
    "For Ada and Fern, who once gave a baby its first bath, and loved the kicking: "
      + "tell it again on the way down.",
    "For Bram, who once turned a mill wheel, and felt it went in circles: "
      + "we hope that this was better.",
  ]
}

test "drops that arrive separately share no toast, even at one nudge" {
  expect toasts_after(2, [
    "nudge dot to ada",
    "nudge eli to bram",
    "who loved the snowman",
    "nudge them down",
  ])
    == [
      "For Bram, who once came to Earth on a comet, and loved having a tail: keep hold of that.",
      "For Eli, who once held up the nose of a snowman, and felt needed: may it happen again.",
      "For Ada, who once ripened inside a peach, and had never felt so sweet: "
        + "tell it again on the way down.",
      "For Dot, who once held up the nose of a snowman, and felt needed: "
        + "we can almost remember it ourselves.",
    ]
}

test "raindrops that felt differently about a place keep their own toasts" {
  expect toasts_after(4, ["nudge ada bram cleo", "nudge ada down"]) == [
    "For Ada, who once turned a mill wheel, and dared not look down: it is over now.",
    "For Bram, who once waited nine thousand years in a glacier, and cherished the quiet: "
      + "may it happen again.",
    "For Cleo, who once turned a mill wheel, and took pride in the bread: you had the right idea.",
  ]
}

test "a question to the whole window is answered by those that it concerns" {
  var afternoon = Afternoon(1)
  _ = afternoon.say("nudge ada to bram")
  expect afternoon.say("ask about the cave")
    == "Ada's drop of two: One of us, Bram, once hung from the roof of a cave, and found the stalactite slow going. "
      + "Cleo: I once hung from the roof of a cave, and loved the echo. "
      + "Nobody else has anything to add."
  expect afternoon.say("ask about the comet") == "Nobody on the glass knows anything about that."
}

test "a raindrop can be talked about once it has landed, and after it has gone" {
  var afternoon = Afternoon(1)
  expect afternoon.say("ask bram about zed") == "Zed is still somewhere overhead."
  _ = afternoon.say("nudge cleo down")
  expect afternoon.say("ask bram about cleo")
    == "I once hung from the roof of a cave. So did Cleo, who loved the echo."
}

test "a drop that's asked where it has been tells its life story" {
  var afternoon = Afternoon(4)
  expect afternoon.say(each("ask ada where have you been?", "ask ada where she came from"))
    == "I am Ada. I rose from the sea, and found it repetitive. "
      + "I crossed the hills in a long grey cloud, and thought it a kind of queue. "
      + "I fell past the church clock, and jumped when it struck. "
      + "I once turned a mill wheel, and dared not look down."
  expect afternoon.say("ask zed where have you been") == "Zed is still somewhere overhead."
  _ = afternoon.say("nudge ada bram cleo")
  expect afternoon.say("ask bram where have you been") == afternoon.say("ask bram")
}

test "a plain question is answered about its topic, or refused" {
  var afternoon = Afternoon(4)
  sea = "I rose from the sea, and found it repetitive."
  expect afternoon.say("ask ada did you love the sea?") == sea
  expect afternoon.say("ask ada did zed love the sea?") == sea  // Zed hasn't landed.
  expect afternoon.say("ask ada about the frogs and the sea")
    == "I never lifted off a marsh at dawn."
  expect afternoon.say("ask ada do you love eli")
    == "I rose from the sea. So did Eli, who loved the salt."
  expect afternoon.say("ask everyone did you love the mill")
    == "Cleo: I once turned a mill wheel, and took pride in the bread. "
      + "Ada: I once turned a mill wheel, and dared not look down. "
      + "Nobody else has anything to add."
  expect afternoon.say("ask ada about your first memory")
    == "That means nothing to a raindrop. Type topics to see what does."
}

test "a mark beside whoever is asked doesn't get a question refused" {
  var afternoon = Afternoon(4)
  line = each(
    "ask ada: did you love the sea?",
    "ask Ada—did you love the sea?",
    "ask “Ada” about the sea",
    "ask Ada's drop about the sea",
  )
  expect afternoon.say(line) == "I rose from the sea, and found it repetitive."
  expect afternoon.say("ask everyone: did you love the mill?")
    == afternoon.say("ask about the mill")
}

type Step =
  | wait
  | nudge(Name, Name)
  | down(Name)
  | ask(Name, Name)
  | mumble(Text)
  | who(Feeling)
  | nudge_them
  | them_down

fn Step.line(self) -> Text {
  match self {
    :wait => "wait"
    :nudge(one, other) => "nudge {one.name} {other.name}"
    :down(name) => "nudge {name.name} down"
    :ask(one, other) => "ask {one.name} about {other.name}"
    :mumble(text) => "ask {text}"
    :who(feeling) => "who felt {feeling.name}"
    :nudge_them => "nudge them"
    :them_down => "nudge them down"
  }
}

// Returns the names in each of a reply's toasts.
fn toasted(reply: Str) -> List<List<Text>> {
  toasts_in(reply).map(toast => {
    names = toast.trim_prefix("For ").cut_text(", who ").0.replace(" and ", ", ")
    names.split_text(", ").map(name => copy name)
  })
}

// Types a line, and checks that it says farewell for just those that it brought to the sill, and
// that the puddle has the last word once they're all there.
fn Afternoon.say_and_check(edit self, line: Str) {
  before = copy @window
  reply = @say(line)
  expect @window.raindrops == before.raindrops
  companies = toasted(reply)
  expect companies.all(names => names.is_sorted())
  for name in Name.all {
    toasts = companies.sum(names => names.count(other => other == name.title()))
    farewells = toasts + reply.count("I am {name.title()}, and")
    expect farewells == Int(before.position(name) != :sill and @window.position(name) == :sill)
  }

  is_last = @those_at(:sill).size == Name.all.size
  expect reply.count("came to your window") == Int(is_last) and @is_over == is_last
  if is_last {
    expect reply.ends_with(farewell.last_word(@window.raindrops).join(" "))
  }
}

test "however it's played, each raindrop gets one farewell" (
  seed: u32,
  head_start: u8,
  steps: List<Step>,
) {
  var afternoon = Afternoon(seed)

  // Without some rain first, most of the steps would name raindrops that haven't landed.
  for _ in 0..head_start % 11 { afternoon.say_and_check("wait") }
  for step in steps + List.filled(10 + window.columns, Step.wait) {
    if not afternoon.is_over { afternoon.say_and_check(step.line()) }
  }

  expect afternoon.is_over and Name.all.all(name => afternoon.window.position(name) == :sill)
}

// Returns an afternoon partway through, with some drops merged and some on the sill. Only raindrops
// on the glass are nudged, so that few moves are wasted.
fn partly_played(seed: u32) -> Afternoon {
  var afternoon = Afternoon(seed), rng = random.new(seed)
  for _ in 0..rng.below(30) {
    here = Name.all.filter(name => afternoon.window.position(name) is :glass(_))
    step: Step = match (rng.below(10), rng.choice(here), rng.choice(here)) {
      (0, some(name), _) => :down(name)
      (1..=4, some(one), some(other)) => :nudge(one, other)
      else => :wait
    }

    var next = afternoon
    _ = next.say(step.line())
    if not next.is_over { afternoon = next }
  }

  afternoon
}

fn Afternoon.those_at(self, position: window.Position) -> List<Raindrop> {
  @window.raindrops.filter(raindrop => @window.position(raindrop.name) == position)
}

// Returns all that can be asked about, each with the word that a player types for it.
fn Afternoon.subjects(self) -> List<(Text, Subject)> {
  var found = List<(Text, Subject)>()
  for place in Place.all { found.push((place.name, :place(place))) }
  for feeling in Feeling.all { found.push((feeling.name, :feeling(feeling))) }
  for other in @window.raindrops {
    if @window.position(other.name) != :sky { found.push((other.name.name, :raindrop(other))) }
  }

  found
}

fn bears_on(subject: Subject, place: Place, feeling: Feeling) -> Bool {
  subject == :place(place)
    or subject == :feeling(feeling)
    or (subject is :raindrop(other) and other.memories.has(place))
}

// A plain model of a question to the whole window, which reads the glass like a page.
fn Afternoon.expected_chorus(self, subject: Subject) -> Text {
  var said = List<Text>(), is_anyone_silent = false
  for row in 0..window.rows {
    for column in 0..window.columns {
      drop = @those_at(:glass(Spot { column, row }))
      if drop.any(member => member.memories.any((place, felt) => bears_on(subject, place, felt))) {
        company: Text = if drop.size == 1 { "" } else { "'s drop of {english.number(drop.size)}" }
        said.push("{drop[0].name.title()}{company}: {interview.answer(drop, subject)}")
      } else if drop.size > 0 {
        is_anyone_silent = true
      }
    }
  }

  if said.is_empty() { return "Nobody on the glass knows anything about that." }
  if is_anyone_silent { said.push("Nobody else has anything to add.") }
  said.join(" ")
}

test "on any afternoon, just the drops that know of a topic speak up, from the top down" (
  seed: u32,
) {
  var afternoon = partly_played(seed)
  for (word, subject) in afternoon.subjects() {
    expected = afternoon.expected_chorus(subject)
    expect afternoon.say("ask about {word}") == expected
  }
}

test "when every drop has spoken up, the narrator adds nothing" {
  var afternoon = Afternoon(4)
  _ = afternoon.say("nudge a b c d e f g")
  topic = each("the sea", "love", "gus")
  answer = afternoon.say("ask ada about {topic}")
  expect afternoon.say("ask about {topic}") == "Ada's drop of seven: {answer}"
}

test "nobody speaks up from the sill or the sky" {
  var afternoon = Afternoon(4)
  for line in ["nudge a b c d e f g", "nudge ada down"] { _ = afternoon.say(line) }
  expect afternoon.say("ask about {each("the sea", "love", "gus")}")
    == "Nobody on the glass knows anything about that."
  expect not afternoon.is_over
}

test "on any afternoon, the drop that was named answers about the topic that was named" (
  seed: u32,
) {
  var afternoon = partly_played(seed), rng = random.new(seed)
  before = copy afternoon
  subjects = before.subjects()
  for name in Name.all {
    position = before.window.position(name)
    drop = before.those_at(position)
    (word, subject) = subjects[rng.below(subjects.size)]
    story = afternoon.say("ask {name.name}")
    answer = afternoon.say("ask {name.name[..1]} about {word}")
    match position {
      :glass(_) => {
        expect story == voice.autobiography(drop).join(" ")
        expect answer == interview.answer(drop, subject)
      }
      :sky => {
        expect story == "{name.title()} is still somewhere overhead." and answer == story
        expect afternoon.say("ask about {name.name}") == story
      }
      :sill => {
        expect story == "{name.title()} is on the sill, and has said goodbye." and answer == story
      }
    }

    expect afternoon == before
  }
}

test "a remark that begins with quit doesn't draw the curtain" {
  var afternoon = Afternoon(4)
  expect afternoon.say(each("quit it, ada", "exit the cloud"))
    == "To draw the curtain, type quit by itself."
  expect afternoon == Afternoon(4)
  expect afternoon.say("Quit!")
    == "You draw the curtain. Behind it, very quietly, the talk goes on."
  expect afternoon.is_over
}

test "a remark that begins with wait lets no time pass" {
  var afternoon = Afternoon(4)
  expect afternoon.say(each("wait, what?", "wait 5", "w 2"))
    == "To let time pass, type wait by itself."
  expect afternoon == Afternoon(4)
  expect afternoon.say("wait...").starts_with("Hob blows in sideways. Ivy taps on the glass")
}

test "a sign for a number, or a byte that isn't UTF-8, keeps wait and quit from acting" {
  var afternoon = Afternoon(4)
  for line in ["wait ½", "wait ²"] {
    expect afternoon.say(line) == "To let time pass, type wait by itself."
  }

  for line in [copy "quit Ⅳ".bytes, concat(["quit ", [0xe9]])] {
    expect afternoon.say(line) == "To draw the curtain, type quit by itself."
  }

  expect afternoon == Afternoon(4)
}

test "a plural or a singular doesn't hide a place" {
  var afternoon = Afternoon(4)
  expect afternoon.say("ask ada did you love the clouds?")
    == "I crossed the hills in a long grey cloud, and thought it a kind of queue."
  expect afternoon.say("ask ada about a frog") == "I never lifted off a marsh at dawn."
  expect afternoon.say("ask ada about snowmen") == "I never held up the nose of a snowman."
  expect afternoon.say("ask ada about a tooth") == "I never passed through a dinosaur."
  expect afternoon.say("ask everyone about churches")
    == "Cleo: I fell past the church clock, and loved being on time. "
      + "Ada: I fell past the church clock, and jumped when it struck. "
      + "Nobody else has anything to add."
}

test "Fern is the raindrop, leaves and speech name nothing, and well is the place" {
  var afternoon = Afternoon(4)
  expect afternoon.say("ask ada about fern")
    == "I rose from the sea. So did Fern, who loved the salt. "
      + "I crossed the hills in a long grey cloud. So did Fern, who thought it a kind of queue."
  expect afternoon.say("ask ada about ferns") == "I never passed through a dinosaur."
  expect afternoon.say("ask ada who leaves first") == Misheard.topic.advice
  expect afternoon.say("ask ada for a speech") == Misheard.topic.advice
  expect afternoon.say("ask ada well, did you love the sea?")
    == "I never lay at the bottom of a well."
}

test "drops that are asked together each answer, even one that knows nothing of the topic" {
  var afternoon = Afternoon(4)
  expect afternoon.say("ask ada and bram about fear")
    == "Ada: I took fright. I fell past the church clock, and jumped when it struck. "
      + "I once turned a mill wheel, and dared not look down. "
      + "Bram: I took fright. I dripped through an oak, and dreaded every edge."
  expect afternoon.say("ask dot, cleo and a: did you love the seas?")
    == "Dot: I never rose from the sea. "
      + "Cleo: I rose from the sea, and loved the salt. "
      + "Ada: I rose from the sea, and found it repetitive."
  expect afternoon.say("ask bram and ada")
    == "{afternoon.say("ask bram")} {afternoon.say("ask ada")}"
}

test "a name that isn't in a list straight after the verb is a topic" {
  var afternoon = Afternoon(4)
  expect afternoon.say(each("ask ada bram", "ask ada, bram", "ask ada about bram and cleo"))
    == "I rose from the sea. So did Bram, who loved the salt. "
      + "I crossed the hills in a long grey cloud. So did Bram, who thought it a kind of queue."
}

test "a drop that's asked by two of its names answers once" {
  var afternoon = Afternoon(4)
  _ = afternoon.say("nudge ada bram")
  both = "Both of us rose from the sea: Bram loved the salt, but Ada found it repetitive."
  expect afternoon.say("ask bram, cleo and ada about the sea")
    == "Ada's drop of two: {both} Cleo: I rose from the sea, and loved the salt."
  expect afternoon.say("ask ada and bram about the sea") == both
}

test "a question to several drops is refused once, and then nobody answers" {
  var afternoon = Afternoon(4)
  expect afternoon.say("ask ada and bram about pizza") == Misheard.topic.advice
  expect afternoon.say("ask ada and zed about the sea") == "Zed is still somewhere overhead."
  expect afternoon.say("ask ada and bram about zed") == "Zed is still somewhere overhead."
}

// A plain model of a question to several, made from what each replies when it's asked alone.
fn Afternoon.expected_of_several(edit self, names: [Name], question: Str) -> Text {
  replies = names.map(name => @say("ask {name.name}{question}"))
  if names.find_where(name => @window.position(name) is not :glass(_)) is some(absent) {
    return replies[absent]
  }

  spots = names.map(name => @spot_of(name))
  is_refused = replies[0] == Misheard.ask.advice
    or replies[0] == Misheard.topic.advice
    or replies[0].ends_with("somewhere overhead.")
  if is_refused or spots.all(spot => spot == spots[0]) { return replies[0] }

  is_story = question is "" | "?" | " where have you been"
  var said = List<Text>()
  for at, spot in spots {
    if spots[..at].has(spot) { continue }
    said.push(if is_story { replies[at] } else { "{@label(spot)}: {replies[at]}" })
  }

  said.join(" ")
}

// Lists names in one of the ways that a player might, always with "and" before the last.
fn typed_list(names: [Name], edit rng: random.Rng) -> Text {
  gaps: List<Text> = [" and ", ", AND ", "—and—", ", ", ",", " ", "; "]
  var typed = ""
  for at, name in names {
    if at > 0 {
      typed.add(gaps[rng.below(if at == names.size - 1 { 3 } else { gaps.size })])
    }

    spellings = [name.title(), copy name.name[..1], "({name.title()}+2)"]
    typed.add(spellings[rng.below(spellings.size)])
  }

  typed
}

test "on any afternoon, drops asked together each say what they would alone, once" (seed: u32) {
  var afternoon = partly_played(seed), rng = random.new(seed)
  before = copy afternoon

  // Two may be absent. The rest are on the glass, so that most questions get an answer.
  var choices = Name.all.filter(name => before.window.position(name) is :glass(_))
  for _ in 0..2 { choices.push(Name.all[rng.below(Name.all.size)]) }
  other = choices[rng.below(choices.size)].name
  place = Place.all[rng.below(Place.all.size)].name
  questions: List<Text> = [
    "",
    "?",
    " where have you been",
    " about",
    " about a pizza",
    " about fear",
    " about zed",
    ": did {other} love the {place}?",
    " and the {place}",
    " where was the {place}",
    " {other}",
    " about {other[..1]}",
    " about {other} and ada",
  ]

  for question in questions {
    names = List.filled_by(2 + rng.below(4), _ => choices[rng.below(choices.size)])
    expected = afternoon.expected_of_several(names, question)
    expect afternoon.say("ask {typed_list(names, edit rng)}{question}") == expected
    expect afternoon == before
  }
}

test "nobody answers if there's a slip among those who are asked" {
  var afternoon = Afternoon(4)
  _ = afternoon.say("who remembers the mill")
  before = copy afternoon
  line = each(
    "ask ada and brm and cleo about the sea",
    "ask ada, brm and cleo",
    "ask zed and brm about the sea",
  )
  expect afternoon.say(line)
    == "Ask whom? Give one name from the window, as in: ask ada, or: ask ada about the sea"
  expect afternoon == before
  expect afternoon.say("ask ada did you and bram love the sea?")
    == "I rose from the sea, and found it repetitive."
}

test "an ampersand is an and in a question, a description or a nudge" {
  var afternoon = Afternoon(4)
  expect afternoon.say("ask ada & bram about the sea")
    == "Ada: I rose from the sea, and found it repetitive. "
      + "Bram: I rose from the sea, and loved the salt."
  expect afternoon.say("who loved the sea & never got bored")
    == "You look for those who loved the sea and never got bored, and find Cleo."
  expect afternoon.say("nudge ada&bram").starts_with("Ada and Bram tremble, touch, and are one")
}
