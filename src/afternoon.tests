// The helpers here are shared by the tests in afternoon/, where each subject has a file.
import ./refusals

// Nineteen raindrops are overhead at the start, and each wait lands two.
const rainy_waits = 10

// After the rain, each wait sends the highest drop down, which clears its whole column. So no
// afternoon outlasts this many.
const waits_to_clear = rainy_waits + window.columns

// Returns the reply to a line, without its layout.
fn Afternoon.say(edit self, line: [u8]) -> Text {
  printed = @respond(line).lines.join(" ")
  printed.words().list().join(" ")
}

// This is `say` for the tests of other modules, which can't see a test's methods.
pub fn reply_to(edit afternoon: Afternoon, line: [u8]) -> Text { afternoon.say(line) }

pub fn toasts_in(reply: Str) -> List<Text> {
  reply.split_text(". ").filter(part => part.starts_with("For ")).map(part => "{part}.")
}

// Returns the names in each of a reply's toasts.
fn toasted(reply: Str) -> List<List<Text>> {
  toasts_in(reply).map(toast => {
    names = toast.trim_prefix("For ").cut_text(", who ").0.replace(" and ", ", ")
    names.split_text(", ").map(name => copy name)
  })
}

// Types a line, and checks that it says farewell for just those that it brought to the sill, and
// that the puddle has the last word once they're all there.
fn Afternoon.say_and_check(edit self, line: Str) {
  before = copy @window
  reply = @say(line)
  expect @window.raindrops == before.raindrops
  companies = toasted(reply)
  expect companies.all(names => names.is_sorted())
  for name in Name.all {
    toasts = companies.sum(names => names.count(other => other == name.title()))
    farewells = toasts + reply.count("I am {name.title()}, and")
    expect farewells == Int(before.position(name) != :sill and @window.position(name) == :sill)
  }

  is_last = @those_at(:sill).size == Name.all.size
  expect reply.count("came to your window") == Int(is_last) and @is_over == is_last
  if is_last {
    expect reply.ends_with(farewell.last_word(@window.raindrops).join(" "))
  }
}

type Step =
  | wait
  | nudge(Name, Name)
  | down(Name)
  | ask(Name, Name)
  | mumble(Text)
  | who(Feeling)
  | nudge_them
  | them_down

fn Step.line(self) -> Text {
  match self {
    :wait => "wait"
    :nudge(one, other) => "nudge {one.name} {other.name}"
    :down(name) => "nudge {name.name} down"
    :ask(one, other) => "ask {one.name} about {other.name}"
    :mumble(text) => "ask {text}"
    :who(feeling) => "who felt {feeling.name}"
    :nudge_them => "nudge them"
    :them_down => "nudge them down"
  }
}

// Returns an afternoon partway through, with some drops merged and some on the sill. Only raindrops
// on the glass are nudged, so that few moves are wasted.
fn partly_played(seed: u32) -> Afternoon {
  var afternoon = Afternoon(seed), rng = random.new(seed)
  for _ in 0..rng.below(30) {
    here = Name.all.filter(name => afternoon.window.position(name) is :glass(_))
    step: Step = match (rng.below(10), rng.choice(here), rng.choice(here)) {
      (0, some(name), _) => :down(name)
      (1..=4, some(one), some(other)) => :nudge(one, other)
      else => :wait
    }

    var next = afternoon
    _ = next.say(step.line())
    if not next.is_over { afternoon = next }
  }

  afternoon
}

fn Afternoon.those_at(self, position: window.Position) -> List<Raindrop> {
  @window.raindrops.filter(raindrop => @window.position(raindrop.name) == position)
}

// Returns all that can be asked about, each with the word that a player types for it.
fn Afternoon.subjects(self) -> List<(Text, Subject)> {
  var found = List<(Text, Subject)>()
  for place in Place.all { found.push((place.name, :place(place))) }
  for feeling in Feeling.all { found.push((feeling.name, :feeling(feeling))) }
  for other in @window.raindrops {
    if @window.position(other.name) != :sky { found.push((other.name.name, :raindrop(other))) }
  }

  found
}

// The afternoon as a whole.

test "an afternoon opens with seven separate drops" (seed: u32) {
  afternoon = Afternoon(seed)
  for name in Name.all[..7] {
    expect afternoon.window.inside(afternoon.spot_of(name)).size == 1
  }

  expect afternoon.spot_of(:hob) fails :overhead(:hob)
}

test "however it's played, each raindrop gets one farewell" (
  seed: u32,
  head_start: u8,
  steps: List<Step>,
) {
  var afternoon = Afternoon(seed)

  // Without some rain first, most of the steps would name raindrops that haven't landed.
  for _ in 0..head_start % (rainy_waits + 1) { afternoon.say_and_check("wait") }
  for step in steps + List.filled(waits_to_clear, Step.wait) {
    if not afternoon.is_over { afternoon.say_and_check(step.line()) }
  }

  expect afternoon.is_over and Name.all.all(name => afternoon.window.position(name) == :sill)
}

test "an ampersand is an and in a question, a description or a nudge" {
  var afternoon = Afternoon(4)
  expect afternoon.say("ask ada & bram about the sea")
    == "Ada: I rose from the sea, and found it repetitive. "
      + "Bram: I rose from the sea, and loved the salt."
  expect afternoon.say("who loved the sea & never got bored")
    == "You look for those who loved the sea and never got bored, and find Cleo."
  expect afternoon.say("nudge ada&bram").starts_with("Ada and Bram tremble, touch, and are one")
}

test "a line with no verb only gets the rain" {
  var afternoon = Afternoon(4)
  expect afternoon.say(each("dance", "& nudge ada & bram", "wait&")) == refusals.no_verb
  expect afternoon == Afternoon(4)
}
