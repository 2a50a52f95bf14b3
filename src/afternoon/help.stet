// The replies to `help` and `topics`.
part of afternoon

const help = """
  look                    see the window. (Ada+2) is Ada and two others
  ask ada                 hear a drop's life story
  ask ada about the sea   or about fear, or about bram
  ask ada and bram        ask several drops, with or without a topic
  ask about the sea       put a question to the whole window
  topics                  see what there is to ask about
  who loved the sea       find raindrops by what they remember or felt
  who agrees with ada     or disagrees. Add more: but never got bored
  nudge ada to bram       join two drops, or more
  nudge ada down          send a drop to the sill, with any in its way
  nudge them              join those found. Or: ask them, nudge them down
  wait, or just Enter     more rain lands, and drops of three or more slide
  quit                    draw the curtain

  A drop answers to any name inside it, or just the initial: nudge a b c
  """

fn list_topics(edit page: Page) {
  page.narrate("Places: {Place.all.map(place => place.name).join(", ")}.")
  page.narrate("Feelings: {Feeling.all.map(feeling => feeling.name).join(", ")}.")
  page.narrate("Or any raindrop that has landed, even one that is inside the drop you ask.")
}
