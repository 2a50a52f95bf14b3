// Reads the description that follows `who`.
part of commands

fn parse_description(sentence: Sentence) -> List<Part> {
  pieces = sentence.stuck + pieces_of(without_little(sentence.rest).join(" "))
  parts = pieces.split_where(piece => stem_of(piece) is "and" | "but")
  parts.map(part => parse_part(part))
}

// A description can't say these, and to pass over one could find the opposite of what was meant.
const misleading_words: List<Text> = [
  "hate", "hates", "hated", "dislike", "dislikes", "disliked", "neither", "nor",
]

fn parse_part(pieces: [Text]) -> Part {
  var stance: Stance? = none, name: Name? = none, feeling: Feeling? = none, place: Place? = none
  var is_reversed = false
  for piece in pieces {
    word = stem_of(piece)
    if misleading_words.has(word) { fail Misheard.who }
    stance = stance else stance_of(word)
    name = name else Name.from_name(word)
    feeling = feeling else described_feeling(word)
    place = place else place_of(word)
    if word is "not" | "never" or piece.ends_with("n't") { is_reversed = true }
  }

  experience: Experience = match (stance, name, feeling, place) {
    (none, none, none, some(there)) => :place(there)
    (none, none, some(felt), none) => :feeling(felt)
    (none, none, some(felt), some(there)) => :feeling_at(felt, there)
    (some(side), some(other), none, _) => :compared(side, other, place)
    else => fail Misheard.who
  }

  Part { experience, is_reversed }
}

table stance_of(word: Str) -> Stance? {
  "agree" or "agrees" or "agreed"          => :agreed
  "disagree" or "disagrees" or "disagreed" => :disagreed
  else                                     => none
}

// Only a description takes these other forms. A question needs the feeling's own name.
table described_feeling(word: Str) -> Feeling? {
  "love" or "loves" or "loved"     => :love
  "like" or "likes" or "liked"     => :love
  "enjoy" or "enjoys" or "enjoyed" => :love
  "adore" or "adores" or "adored"  => :love
  "fear" or "fears" or "feared" or "afraid" or "fright" => :fear
  "boredom" or "bored"             => :boredom
  else                             => none
}
