// Finds a line's verb, which says how the rest is read.
part of commands

// A verb that allows marks may have any mark before it or stuck to it, as in `“who's afraid?”`. The
// others have to be a word by themselves, since some of them can't be undone.
table Verb | allows_marks: Bool {
  look     | false
  wait     | false
  help     | false
  topics   | false
  quit     | false
  nudge    | false
  ask      | true
  who      | true
}

table verb_of(spelling: Str) -> Verb? {
  "look" or "l"        => :look
  "wait" or "w"        => :wait
  "help"               => :help
  "topics"             => :topics
  "quit" or "exit"     => :quit
  "nudge" or "merge"   => :nudge
  "ask" or "interview" => :ask
  "who"                => :who
  else                 => none
}

// A line that's cut at its verb. For `ask—ada about tea`, "ada" is stuck, and "about tea" is the
// rest.
data Sentence {
  verb: Verb,
  spelling: Text,     // the verb as the player spelled it
  stuck: List<Text>,  // the pieces that follow the verb inside its own word
  rest: [Text],       // the words after that one
  words: [Text],      // the whole line, with any fillers before the verb
}

// The claims' own copy of `is_filler`.
spec fn may_precede_verb(word: Str) -> Bool { word == "and" or little_words.has(word) }

spec fn is_passed_over(word: Text) -> Bool {
  may_precede_verb(word) or every piece in pieces_of(word) { may_precede_verb(stem_of(piece)) }
}

// The verb is the line's first stem that isn't a filler. Returns the position of its word, and that
// word's pieces from the verb on.
spec fn opening(words: [Text]) -> (Int, [Text])? {
  at = try words.find_where(word => not is_passed_over(word))
  pieces = pieces_of(words[at])
  first = try pieces.find_where(piece => not may_precede_verb(stem_of(piece)))
  (at, pieces[first..])
}

// Returns none if the line doesn't begin with a verb.
fn cut_at_verb(words: [Text]) -> Sentence? {
  // Just these verbs begin a question.
  claim (result is some(sentence) and sentence.verb is :ask)
    == (opening(words) is some((_, [first, ..])) and stem_of(first) is "ask" | "interview")

  // Nothing after the verb is lost.
  claim if result is some(sentence) {
    opening(words) is some((at, pieces))
      and sentence.words == words
      and sentence.stuck == pieces[1..]
      and sentence.rest == words[at + 1..]
  }

  var is_after_mark = false
  for at, word in words {
    invariant every earlier in words[..at] { is_passed_over(earlier) }

    if is_filler(word) { continue }
    var pieces = pieces_of(word)
    first = pieces.find_where(piece => not is_filler(stem_of(piece))) else {
      is_after_mark = true
      continue
    }

    spelling: Text = stem_of(pieces[first])
    verb = try verb_of(spelling)
    if (is_after_mark or word != spelling) and not verb.allows_marks { return none }
    stuck = pieces.split_off(first + 1)
    return Sentence { verb, spelling, stuck, rest: words[at + 1..], words }
  }

  none
}

// "&" means "and" in a question, a description or a nudge. But before a nudge's verb it's a mark,
// which that verb doesn't allow.
fn takes_ampersands(text: Str) -> Bool {
  (front, _) = text.cut('&')
  verb_in(text) is some(:ask | :who) or verb_in(front) is some(:nudge)
}

fn verb_in(text: Str) -> Verb? { cut_at_verb(split_at_spaces(text))?.verb }
