// Returns the reply to a line, without its layout.
fn Afternoon.say(edit self, line: Str) -> Text {
  printed = @respond(line).lines.join(" ")
  printed.words().list().join(" ")
}

test "an afternoon opens with seven separate drops" (seed: u32) {
  afternoon = Afternoon(seed)
  for name in Name.all[..7] {
    expect afternoon.window.inside(afternoon.spot_of(name)).size == 1
  }

  expect afternoon.spot_of(:hob) fails :overhead(:hob)
}

test "a merged drop speaks at once, and then answers to each of its names" {
  var afternoon = Afternoon(1)
  expect afternoon.say("ask bram").starts_with("I am Bram.")
  merged = afternoon.say("nudge cleo and ada to bram")
  story = afternoon.say("ask ada")
  expect story.starts_with("We are Ada, Bram and Cleo.")
  expect merged
    == "Cleo, Ada and Bram tremble, touch, and are one drop. It clears its throat. {story}"
  expect afternoon.say("ask cleo") == story
}

test "a nudge that can't be done moves nothing" {
  var afternoon = Afternoon(1)
  before = afternoon.say("look")
  expect afternoon.say("nudge ada bram zed") == "Zed is still somewhere overhead."
  expect afternoon.say("nudge ada ada") == "That is one drop already. It wobbles politely."
  expect afternoon.say("look") == before
}

// In afternoon 1, Cleo is beneath Ada.
test "a drop that's sent down says farewell for those that it met, and then is silent" {
  var afternoon = Afternoon(1)
  reply = afternoon.say("nudge ada down")
  expect reply.starts_with("Ada runs down the glass, taking in Cleo, and reaches the sill. So this")
  expect reply.contains("For Ada, who") and reply.contains("For Cleo, who")
  expect reply.count("For ") == 2
  expect afternoon.say(each("ask cleo", "nudge cleo down", "nudge bram to cleo"))
    == "Cleo is on the sill, and has said goodbye."
}

test "while it rains, a wait lands two raindrops and moves only the heavy drops" {
  var afternoon = Afternoon(1)
  _ = afternoon.say("nudge dot gus eli")
  _ = afternoon.say("nudge ada fern")
  heavy = afternoon.spot_of(:dot)
  light = afternoon.spot_of(:ada)
  expect afternoon.say("wait").starts_with("Dot's drop of three slips a little lower. Hob ")
  expect afternoon.spot_of(:dot) == Spot { ..heavy, row: heavy.row + 2 }
  expect afternoon.spot_of(:ada) == light
  expect afternoon.window.still_overhead() == Name.all[9..]
}

test "an afternoon that's only watched comes to an end" (seed: u32) {
  var afternoon = Afternoon(seed), reply = ""
  for _ in 0..10 + window.columns {
    if not afternoon.is_over { reply = afternoon.say("") }
  }

  expect afternoon.is_over and reply.ends_with("All of us came to your window.")
}

test "a question to the whole window is answered by those that it concerns" {
  var afternoon = Afternoon(1)
  _ = afternoon.say("nudge ada to bram")
  expect afternoon.say("ask about the cave")
    == "Ada's drop of two: One of us, Bram, once hung from the roof of a cave, and found the stalactite slow going. "
      + "Cleo: I once hung from the roof of a cave, and loved the echo. "
      + "Nobody else has anything to add."
  expect afternoon.say("ask about the comet") == "Nobody on the glass knows anything about that."
}

test "a raindrop can be talked about once it has landed, and after it has gone" {
  var afternoon = Afternoon(1)
  expect afternoon.say("ask bram about zed") == "Zed is still somewhere overhead."
  _ = afternoon.say("nudge cleo down")
  expect afternoon.say("ask bram about cleo")
    == "I once hung from the roof of a cave. So did Cleo, who loved the echo."
}
