// Reads what the player typed. A line is split into words, and its verb says how the rest is read.
import unicode
import ./descriptions { Experience, Part, Stance }
import ./places { Feeling, Place }
import ./raindrops { Name }

part commands/nudges
part commands/questions
part commands/topics
part commands/wait_and_quit
part commands/who
part commands/words

pub type Topic = place(Place) | feeling(Feeling) | name(Name)

// Whoever is asked or nudged. Only the afternoon knows who "them" is.
pub type Party = name(Name) | them

pub type Command =
  | look
  | wait
  | help
  | topics
  | quit
  | interview(List<Party>)
  | ask(List<Party>, Topic)
  | ask_everyone(Topic)
  | who(List<Part>)
  | merge(List<Party>)
  | send_down(Party)

pub table Misheard | advice: Str {
  verb             | "The rain patters on. Type help to see what you can do."
  ask              | "Ask whom? Give one name from the window, as in: ask ada, or: ask ada about the sea"
  topic            | "That means nothing to a raindrop. Type topics to see what does."
  who              | "Who what? Try: who loved the sea, or: who agrees with ada"
  nudge            | "Nudge whom, and where? Try: nudge ada to bram, or: nudge ada down"
  several_nudges   | "One nudge at a time. Try: nudge ada to bram, or: nudge ada bram cleo"
  wait             | "To let time pass, type wait by itself."
  quit             | "To draw the curtain, type quit by itself."
}

pub fn parse(line: [u8]) -> Command {
  spec heard = as_question(words_without_little(line))

  // A question goes to the names after the verb, and its topic is found in all the words after
  // them.
  claim if succeeds and result is :ask(parties, topic) {
    heard is some(question)
      and is_put_to(question, parties)
      and parse_topic(question.phrase) == topic
  }

  claim if succeeds and result is :interview(parties) {
    heard is some(question) and is_put_to(question, parties)
  }

  claim if succeeds and result is :ask_everyone(topic) {
    heard is some(question) and parse_topic(question.phrase) == topic
  }

  // A slip among those who are asked refuses a question, whatever its topic.
  claim if heard is not none and is_slip_after_verb(words_without_little(line)) {
    fails Misheard.ask
  }

  // Any other question that has a topic is never refused, or taken for another command.
  claim if heard is some(question)
      and not is_slip_after_verb(words_without_little(line))
      and parse_topic(question.phrase) returns topic {
    if question.asked is ["about" | "everyone" | "everybody" | "all"] {
      succeeds and result == :ask_everyone(topic)
    } else if question.asked.size > 0 and question.asked.all(word => party_of(word) is not none) {
      succeeds and result is :ask(_, found) and found == topic
    }
  }

  // A line with more than one joining word, wherever they stand, is never taken for a merge.
  claim if succeeds and result is :merge(_) {
    words_of(line).count(word => word is "to" | "into" | "toward" | "towards" | "with") <= 1
  }

  typed = words_without_little(line)
  if as_question(typed) is some(question) { return parse_question(question) }
  if line.trim().is_empty() { return :wait }

  words = without_and(typed)
  verb = words.first() else fail Misheard.verb
  rest = words[1..]
  match verb {
    "look" | "l" => :look
    "wait" | "w" => if stands_alone(verb, line) { :wait } else { fail Misheard.wait }
    "help" | "?" => :help
    "topics" => :topics
    "quit" | "exit" => if stands_alone(verb, line) { :quit } else { fail Misheard.quit }
    "nudge" | "merge" => parse_nudge(rest, words_of(line).count(word => joining_words.has(word)))
    _ if first_stem(typed) == "who" => :who(parse_description(typed))
    else => fail Misheard.verb
  }
}

fn first_stem(typed: [Text]) -> Text? {
  claim result
    == typed.flat_map(word => stems_without_little(word)).first_where(word => word != "and")

  for at, word in typed {
    invariant every earlier in typed[..at].flat_map(other => stems_without_little(other)) {
      earlier == "and"
    }

    proof flat_map_join(typed[..at + 1], typed[at + 1..], other => stems_without_little(other))
    prove typed.flat_map(other => stems_without_little(other))
      == typed[..at].flat_map(other => stems_without_little(other))
        + stems_without_little(word)
        + typed[at + 1..].flat_map(other => stems_without_little(other))
    if without_and(stems_without_little(word)).first() is some(first) { return first }
  }

  none
}

// A name can be given by its initial, or as the window shows it, as in "ada+2". "ada+bram"
// isn't a name, since to take it for Ada would pass over Bram.
fn name_of(word: Str) -> Name? {
  (typed, suffix) = word.cut('+')
  if suffix is some(count) and count.chars.any(c => unicode.is_letter(c)) { return none }
  Name.all.first_where(name => typed == name.name or typed == name.name[..1])
}

fn party_of(word: Str) -> Party? {
  if word == "them" { :them } else { :name(try name_of(word)) }
}
