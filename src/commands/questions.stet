// Reads a question: who is asked, and whether there is a slip among them.
part of commands

// The words after a question's verb: those that say who is asked, and then the rest.
data Question { asked: List<Text>, phrase: List<Text>, has_slip: Bool }

spec fn is_put_to(question: Question, parties: [Party]) -> Bool {
  0 < parties.size == question.asked.size
    and every at, party in parties { party_of(question.asked[at]) == party }
}

fn parse_question(question: Question) -> Command {
  if question.has_slip { fail Misheard.ask }

  match question.asked {
    [] => fail Misheard.ask
    ["about" | "everyone" | "everybody" | "all"] => :ask_everyone(parse_topic(question.phrase))
    else => question_for(parties_asked(question.asked), question.phrase)
  }
}

fn parties_asked(words: [Text]) -> List<Party> {
  claim succeeds == words.all(word => party_of(word) is not none)
  claim if succeeds {
    result.size == words.size and every at, party in result { party_of(words[at]) == party }
  }

  var parties = List<Party>()
  for word in words { parties.push(party_of(word) else fail Misheard.ask) }
  parties
}

fn question_for(parties: [Party], phrase: [Text]) -> Command {
  topic = parse_topic(phrase) catch e {
    if phrase.is_empty() or stems_of(phrase).has("where") { return :interview(parties) }
    fail e
  }

  :ask(parties, topic)
}

// The stems of what's stuck to the verb, and then of these words, less the little ones.
spec fn Sentence.stems_through(self, words: [Text]) -> [Text] {
  without_little(@stuck.map(piece => stem_of(piece)))
    + words.flat_map(word => stems_without_little(word))
}

// Those who are asked come straight after the verb. The phrase is all
// that follows them, in order, with nothing left out but "and" and the little words.
spec fn is_parted(sentence: Sentence, question: Question) -> Bool {
  words = without_little(sentence.rest)
  stems = sentence.stems_through(words)
  end = end_of_asked(stems)
  end <= stems.size
    and question.asked == stems[..end].filter(word => word != "and")
    and any count in 0..=words.size {
      front = sentence.stems_through(words[..count])
      end <= front.size
        and question.phrase == (front[end..] + words[count..]).filter(word => word != "and")
    }
}

// Frees whoever is asked from any marks, as in "ask ada: was it the sea?".
fn as_question(sentence: Sentence) -> Question {
  spec heard = sentence.stems_through(without_little(sentence.rest))
  claim is_parted(sentence, result)
  claim result.has_slip == any at in 0..heard.size { is_slip(heard, at) }

  words = without_little(sentence.rest)
  var count: Size = 0, front = without_little(sentence.stuck.map(piece => stem_of(piece)))
  stems = front + words.flat_map(word => stems_without_little(word))
  end = end_of_asked(stems)

  // Later words keep their marks, since "b;" isn't an initial.
  while front.size < end {
    invariant count <= words.size and front == sentence.stems_through(words[..count])

    front.append(stems_without_little(words[count]))
    count += 1
  }

  Question {
    asked: without_and(stems[..end]),
    phrase: without_and(front[end..] + words[count..]),
    has_slip: has_slip(stems),
  }
}

spec fn ends_list(words: [Text], at: Int) -> Bool {
  0 < at < words.size
    and words[at - 1] == "and"
    and party_of(words[at]) is not none
    and every word in words[..at] { word == "and" or party_of(word) is not none }
}

// Returns how many of the words after the verb say who is asked. That's just the first, unless it
// begins a run of names, and then it's up to the last of those that follows an "and".
fn end_of_asked(words: [Text]) -> Size {
  spec first = words.find_where(word => word != "and") else words.size
  claim every at in 1..words.size {
    if ends_list(words, at) { at < result }
  }

  claim if first < words.size { result == first + 1 or ends_list(words, result - 1) }

  var end = 0
  for at, word in words {
    invariant every earlier in words[..at] { earlier == "and" or party_of(earlier) is not none }
    invariant if at <= first { end == 0 } else { end == first + 1 or ends_list(words, end - 1) }

    if word == "and" { continue }
    is_party = party_of(word) is not none
    if end == 0 or (is_party and words[at - 1] == "and") { end = at + 1 }
    if not is_party { break }
  }

  end
}

// The word at `at` is the first to break a run of names, and an "and" puts it among them.
spec fn is_slip(words: [Text], at: Int) -> Bool {
  0 < at < words.size
    and (every word in words[..at] { word == "and" or party_of(word) is not none })
    and (any word in words[..at] { word != "and" })
    and words[at] != "and"
    and party_of(words[at]) is none
    and (words[at - 1] == "and"
      or (at + 2 < words.size and words[at + 1] == "and" and party_of(words[at + 2]) is not none))
}

// Whether the names after the verb stop at a word that seems to be meant as one of them.
fn has_slip(words: [Text]) -> Bool {
  claim result == any at in 0..words.size { is_slip(words, at) }

  at = words.find_where(word => word != "and" and party_of(word) is none) else return false
  if words[..at].all(word => word == "and") { return false }
  words[at - 1] == "and" or (words[at + 1..] is ["and", next, ..] and party_of(next) is not none)
}
