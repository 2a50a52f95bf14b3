// Reads what the player typed. A line is split into words, and its verb says how the rest is read.
import unicode
import ./descriptions { Experience, Part, Stance }
import ./places { Feeling, Place }
import ./raindrops { Name }

part commands/nudges
part commands/questions
part commands/topics
part commands/verbs
part commands/wait_and_quit
part commands/who
part commands/words

pub type Topic = place(Place) | feeling(Feeling) | name(Name)

// Whoever is asked or nudged. Only the afternoon knows who "them" is.
pub type Party = name(Name) | them

pub type Command =
  | look
  | wait
  | help
  | topics
  | quit
  | interview(List<Party>)
  | ask(List<Party>, Topic)
  | ask_everyone(Topic)
  | who(List<Part>)
  | merge(List<Party>)
  | send_down(Party)

pub table Misheard | advice: Str {
  verb             | "The rain patters on. Type help to see what you can do."
  ask              | "Ask whom? Give one name from the window, as in: ask ada, or: ask ada about the sea"
  topic            | "That means nothing to a raindrop. Type topics to see what does."
  who              | "Who what? Try: who loved the sea, or: who agrees with ada"
  nudge            | "Nudge whom, and where? Try: nudge ada to bram, or: nudge ada down"
  several_nudges   | "One nudge at a time. Try: nudge ada to bram, or: nudge ada bram cleo"
  wait             | "To let time pass, type wait by itself."
  quit             | "To draw the curtain, type quit by itself."
}

pub fn parse(line: [u8]) -> Command {
  spec said = cut_at_verb(words_of(line))
  spec heard = if said is some(asking) and asking.verb is :ask {
    some(as_question(asking))
  } else {
    none
  }

  // A question goes to the names after the verb, and its topic is found in all the words after
  // them.
  claim if succeeds and result is :ask(parties, topic) {
    heard is some(question)
      and is_put_to(question, parties)
      and parse_topic(question.phrase) == topic
  }

  claim if succeeds and result is :interview(parties) {
    heard is some(question) and is_put_to(question, parties)
  }

  claim if succeeds and result is :ask_everyone(topic) {
    heard is some(question) and parse_topic(question.phrase) == topic
  }

  // A slip among those who are asked refuses a question, whatever its topic.
  claim if heard is some(question) and question.has_slip { fails Misheard.ask }

  // Any other question that has a topic is never refused, or taken for another command.
  claim if heard is some(question)
      and not question.has_slip
      and parse_topic(question.phrase) returns topic {
    if question.asked is ["about" | "everyone" | "everybody" | "all"] {
      succeeds and result == :ask_everyone(topic)
    } else if question.asked.size > 0 and question.asked.all(word => party_of(word) is not none) {
      succeeds and result is :ask(_, found) and found == topic
    }
  }

  // A line with more than one joining word, wherever they stand, is never taken for a merge.
  claim if succeeds and result is :merge(_) {
    words_of(line).count(word => word is "to" | "into" | "toward" | "towards" | "with") <= 1
  }

  words = words_of(line)
  sentence = cut_at_verb(words) else {
    if line.trim().is_empty() { return :wait }
    fail Misheard.verb
  }

  match sentence.verb {
    :look => :look
    :wait => if stands_alone(sentence.spelling, line) { :wait } else { fail Misheard.wait }
    :help => :help
    :topics => :topics
    :quit => if stands_alone(sentence.spelling, line) { :quit } else { fail Misheard.quit }
    :nudge => parse_nudge(sentence)
    :ask => parse_question(as_question(sentence))
    :who => :who(parse_description(sentence))
  }
}

// A name can be given by its initial, or as the window shows it, as in "ada+2". "ada+bram"
// isn't a name, since to take it for Ada would pass over Bram.
fn name_of(word: Str) -> Name? {
  (typed, suffix) = word.cut('+')
  if suffix is some(count) and count.chars.any(c => unicode.is_letter(c)) { return none }
  Name.all.first_where(name => typed == name.name or typed == name.name[..1])
}

fn party_of(word: Str) -> Party? {
  if word == "them" { :them } else { :name(try name_of(word)) }
}
