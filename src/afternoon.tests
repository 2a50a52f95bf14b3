// Returns the reply to a line, without its layout.
fn Afternoon.say(edit self, line: [u8]) -> Text {
  printed = @respond(line).lines.join(" ")
  printed.words().list().join(" ")
}

test "an afternoon opens with seven separate drops" (seed: u32) {
  afternoon = Afternoon(seed)
  for name in Name.all[..7] {
    expect afternoon.window.inside(afternoon.spot_of(name)).size == 1
  }

  expect afternoon.spot_of(:hob) fails :overhead(:hob)
}

fn toasts_in(reply: Str) -> List<Text> {
  reply.split_text(". ").filter(part => part.starts_with("For ")).map(part => "{part}.")
}

// Plays some lines, and returns the toasts in the reply to the last.
fn toasts_after(seed: u32, lines: [Text]) -> List<Text> {
  var afternoon = Afternoon(seed), reply = ""
  for line in lines { reply = afternoon.say(line) }
  toasts_in(reply)
}

test "raindrops that are remembered for the same thing share the first one's toast" {
  expect toasts_after(7, ["nudge ada bram dot gus", "nudge ada down"]) == [
    "For Ada and Dot, who once sat in a forgotten cup of tea, and liked going slowly cold: "
      + "we can almost remember it ourselves.",
    "For Bram, who once held up the nose of a snowman, and dreaded the sun: "
      + "you may shut your eyes for this bit.",
    "For Gus, who once ripened inside a peach, and thought August would never end: "
      + "your sighs will be missed.",
  ]
  expect toasts_after(21, ["nudge eli to ada", "nudge eli down"]) == [
    "For Ada and Eli, who once passed through a dinosaur, and found her gentle: "
      + "we can almost remember it ourselves.",
  ]
  expect toasts_after(17, ["nudge c d e f g", "nudge cleo down"]) == [
    "For Bram, who once gave a baby its first bath, and loved the kicking: "
      + "tell it again on the way down.",
    "For Cleo, who spent a night as ice, and feared never thawing: the rest is only a step.",
    "For Dot and Fern, who once lay at the bottom of a well, and believed in every wish: "
      + "we can almost remember it ourselves.",
    "For Eli and Gus, who did a turn in a rainbow, and loved being green: keep hold of that.",
  ]
}

test "a shared toast lists every name, and the later toasts keep their wishes" {
  var lines = List<Text>.filled(9, "wait")
  lines += ["nudge a b d e g h j m n s u x y", "nudge ada down"]
  expect toasts_after(45, lines) == [
    "For Ada, who once turned a mill wheel, and felt it went in circles: "
      + "something is about to happen.",
    "For Bram, Dot, Uma and Yara, who once sat in a forgotten cup of tea, "
      + "and liked going slowly cold: keep hold of that.",
    "For Eli, who once shot out of the top of a whale, and had expected to go higher: "
      + "may the gutter surprise you.",
    "For Gus, who lifted off a marsh at dawn, and adored the frogs: you had the right idea.",
    "For Hob, who once gave a baby its first bath, and loved the kicking: we are sweeter for it.",
    "For Jude, who once passed through a dinosaur, and found her gentle: "
      + "tell it again on the way down.",
    "For Mab, who once played the sky in a child's painting, and felt proud of the blue: "
      + "we can almost remember it ourselves.",
    "For Ned, who once hung from the roof of a cave, and loved the echo: keep hold of that.",
    "For Sol, who once blurred the last word of a letter, and thought it an improvement: "
      + "may it happen again.",
    "For Xan, who slid off a red umbrella, and shrieked at the brink: it never did catch you.",
  ]
}

test "a toast is shared with one that's taken in on the way down, and when a drop slides" {
  expect toasts_after(352, ["nudge bram dot eli", "nudge dot down"]) == [
    "For Ada and Bram, who once lay at the bottom of a well, and believed in every wish: "
      + "we are sweeter for it.",
    "For Dot, who once sat in a forgotten cup of tea, and got tired of waiting: "
      + "thank you for staying to the end.",
    "For Eli, who slid off a red umbrella, and shrieked at the brink: we have got you.",
  ]
  expect toasts_after(118, ["nudge fern bram ada", "wait", "wait"]) == [
    "For Ada and Fern, who once gave a baby its first bath, and loved the kicking: "
      + "tell it again on the way down.",
    "For Bram, who once turned a mill wheel, and felt it went in circles: "
      + "we hope that this was better.",
  ]
}

test "drops that arrive separately share no toast, even at one nudge" {
  expect toasts_after(2, [
    "nudge dot to ada",
    "nudge eli to bram",
    "who loved the snowman",
    "nudge them down",
  ])
    == [
      "For Bram, who once came to Earth on a comet, and loved having a tail: keep hold of that.",
      "For Eli, who once held up the nose of a snowman, and felt needed: may it happen again.",
      "For Ada, who once ripened inside a peach, and had never felt so sweet: "
        + "tell it again on the way down.",
      "For Dot, who once held up the nose of a snowman, and felt needed: "
        + "we can almost remember it ourselves.",
    ]
}

test "raindrops that felt differently about a place keep their own toasts" {
  expect toasts_after(4, ["nudge ada bram cleo", "nudge ada down"]) == [
    "For Ada, who once turned a mill wheel, and dared not look down: it is over now.",
    "For Bram, who once waited nine thousand years in a glacier, and cherished the quiet: "
      + "may it happen again.",
    "For Cleo, who once turned a mill wheel, and took pride in the bread: you had the right idea.",
  ]
}

type Step =
  | wait
  | nudge(Name, Name)
  | down(Name)
  | ask(Name, Name)
  | mumble(Text)
  | who(Feeling)
  | nudge_them
  | them_down

fn Step.line(self) -> Text {
  match self {
    :wait => "wait"
    :nudge(one, other) => "nudge {one.name} {other.name}"
    :down(name) => "nudge {name.name} down"
    :ask(one, other) => "ask {one.name} about {other.name}"
    :mumble(text) => "ask {text}"
    :who(feeling) => "who felt {feeling.name}"
    :nudge_them => "nudge them"
    :them_down => "nudge them down"
  }
}

// Returns the names in each of a reply's toasts.
fn toasted(reply: Str) -> List<List<Text>> {
  toasts_in(reply).map(toast => {
    names = toast.trim_prefix("For ").cut_text(", who ").0.replace(" and ", ", ")
    names.split_text(", ").map(name => copy name)
  })
}

// Types a line, and checks that it says farewell for just those that it brought to the sill, and
// that the puddle has the last word once they're all there.
fn Afternoon.say_and_check(edit self, line: Str) {
  before = copy @window
  reply = @say(line)
  expect @window.raindrops == before.raindrops
  companies = toasted(reply)
  expect companies.all(names => names.is_sorted())
  for name in Name.all {
    toasts = companies.sum(names => names.count(other => other == name.title()))
    farewells = toasts + reply.count("I am {name.title()}, and")
    expect farewells == Int(before.position(name) != :sill and @window.position(name) == :sill)
  }

  is_last = @those_at(:sill).size == Name.all.size
  expect reply.count("came to your window") == Int(is_last) and @is_over == is_last
  if is_last {
    expect reply.ends_with(farewell.last_word(@window.raindrops).join(" "))
  }
}

test "however it's played, each raindrop gets one farewell" (
  seed: u32,
  head_start: u8,
  steps: List<Step>,
) {
  var afternoon = Afternoon(seed)

  // Without some rain first, most of the steps would name raindrops that haven't landed.
  for _ in 0..head_start % 11 { afternoon.say_and_check("wait") }
  for step in steps + List.filled(10 + window.columns, Step.wait) {
    if not afternoon.is_over { afternoon.say_and_check(step.line()) }
  }

  expect afternoon.is_over and Name.all.all(name => afternoon.window.position(name) == :sill)
}

// Returns an afternoon partway through, with some drops merged and some on the sill. Only raindrops
// on the glass are nudged, so that few moves are wasted.
fn partly_played(seed: u32) -> Afternoon {
  var afternoon = Afternoon(seed), rng = random.new(seed)
  for _ in 0..rng.below(30) {
    here = Name.all.filter(name => afternoon.window.position(name) is :glass(_))
    step: Step = match (rng.below(10), rng.choice(here), rng.choice(here)) {
      (0, some(name), _) => :down(name)
      (1..=4, some(one), some(other)) => :nudge(one, other)
      else => :wait
    }

    var next = afternoon
    _ = next.say(step.line())
    if not next.is_over { afternoon = next }
  }

  afternoon
}

fn Afternoon.those_at(self, position: window.Position) -> List<Raindrop> {
  @window.raindrops.filter(raindrop => @window.position(raindrop.name) == position)
}

// Returns all that can be asked about, each with the word that a player types for it.
fn Afternoon.subjects(self) -> List<(Text, Subject)> {
  var found = List<(Text, Subject)>()
  for place in Place.all { found.push((place.name, :place(place))) }
  for feeling in Feeling.all { found.push((feeling.name, :feeling(feeling))) }
  for other in @window.raindrops {
    if @window.position(other.name) != :sky { found.push((other.name.name, :raindrop(other))) }
  }

  found
}

test "a remark that begins with quit doesn't draw the curtain" {
  var afternoon = Afternoon(4)
  expect afternoon.say(each("quit it, ada", "exit the cloud"))
    == "To draw the curtain, type quit by itself."
  expect afternoon == Afternoon(4)
  expect afternoon.say("Quit!")
    == "You draw the curtain. Behind it, very quietly, the talk goes on."
  expect afternoon.is_over
}

test "a remark that begins with wait lets no time pass" {
  var afternoon = Afternoon(4)
  expect afternoon.say(each("wait, what?", "wait 5", "w 2"))
    == "To let time pass, type wait by itself."
  expect afternoon == Afternoon(4)
  expect afternoon.say("wait...").starts_with("Hob blows in sideways. Ivy taps on the glass")
}

test "a sign for a number, or a byte that isn't UTF-8, keeps wait and quit from acting" {
  var afternoon = Afternoon(4)
  for line in ["wait ½", "wait ²"] {
    expect afternoon.say(line) == "To let time pass, type wait by itself."
  }

  for line in [copy "quit Ⅳ".bytes, concat(["quit ", [0xe9]])] {
    expect afternoon.say(line) == "To draw the curtain, type quit by itself."
  }

  expect afternoon == Afternoon(4)
}

test "an ampersand is an and in a question, a description or a nudge" {
  var afternoon = Afternoon(4)
  expect afternoon.say("ask ada & bram about the sea")
    == "Ada: I rose from the sea, and found it repetitive. "
      + "Bram: I rose from the sea, and loved the salt."
  expect afternoon.say("who loved the sea & never got bored")
    == "You look for those who loved the sea and never got bored, and find Cleo."
  expect afternoon.say("nudge ada&bram").starts_with("Ada and Bram tremble, touch, and are one")
}
