// Reads a nudge: which drops are to be joined, or which is to be sent down.
part of commands

fn parse_nudge(sentence: Sentence) -> Command {
  words = sentence.rest.filter(word => not is_filler(word))
  if words is [word, "down" | "sill"] | [word, "down", "sill"] {
    return :send_down(party_of(word) else fail Misheard.nudge)
  }

  parties = words.filter_map(word => party_of(word))
  is_enough = parties.size >= 2 or parties is [:them]
  if not is_enough or parties.size < words.size { fail Misheard.nudge }
  if sentence.words.count(word => joining_words.has(word)) > 1 { fail Misheard.several_nudges }
  :merge(parties)
}
