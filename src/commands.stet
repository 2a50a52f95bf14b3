// Reads what the player typed. Case, punctuation and little words such as "the" don't matter.
import unicode
import ./places { Feeling, Place }
import ./raindrops { Name }

pub type Topic = place(Place) | feeling(Feeling) | name(Name)

pub type Command =
  | look
  | wait
  | help
  | topics
  | quit
  | interview(Name)
  | ask(Name, Topic)
  | ask_everyone(Topic)
  | merge(List<Name>)
  | send_down(Name)

pub table Misheard | advice: Str {
  verb             | "The rain patters on. Type help to see what you can do."
  ask              | "Ask whom? Give one name from the window, as in: ask ada, or: ask ada about the sea"
  topic            | "That means nothing to a raindrop. Type topics to see what does."
  nudge            | "Nudge whom, and where? Try: nudge ada to bram, or: nudge ada down"
  wait             | "To let time pass, type wait by itself."
  quit             | "To draw the curtain, type quit by itself."
}

const punctuation = ascii_set(".?!\"'()")
const little_words: List<Text> = ["and", "into", "the", "to", "toward", "towards", "with"]

pub fn parse(line: [u8]) -> Command {
  spec typed = words_of(line)

  // A question goes to the name after the verb, and its topic is found in all the words after that.
  claim if succeeds and result is :ask(name, topic) {
    typed.size > 2 and name_of(typed[1]) == name and parse_topic(typed[2..]) == topic
  }

  claim if succeeds and result is :interview(name) { typed.size >= 2 and name_of(typed[1]) == name }
  claim if succeeds and result is :ask_everyone(topic) {
    typed.size >= 2 and parse_topic(typed[2..]) == topic
  }

  // A question that has a topic is never refused, or taken for another command.
  claim if typed is ["ask" | "interview", who, _, ..] and parse_topic(typed[2..]) returns topic {
    if name_of(who) is some(name) {
      succeeds and result == :ask(name, topic)
    } else if who is "about" | "everyone" | "everybody" | "all" {
      succeeds and result == :ask_everyone(topic)
    }
  }

  if line.trim().is_empty() { return :wait }

  words = words_of(line)
  verb = words.first() else fail Misheard.verb
  rest = words[1..]
  match verb {
    "look" | "l" => :look
    "wait" | "w" => if stands_alone(verb, line) { :wait } else { fail Misheard.wait }
    "help" | "?" => :help
    "topics" => :topics
    "quit" | "exit" => if stands_alone(verb, line) { :quit } else { fail Misheard.quit }
    "ask" | "interview" => parse_question(rest)
    "nudge" | "merge" => parse_nudge(rest)
    else => fail Misheard.verb
  }
}

// Whether a line has no letter or digit but its verb's. Even a little word counts here.
fn stands_alone(verb: Str, line: [u8]) -> Bool {
  line.utf8_lossy().char_list().count(c => unicode.is_letter(c) or unicode.is_digit(c)) == verb.size
}

fn words_of(line: [u8]) -> List<Text> {
  text = line.utf8_lossy().lower_ascii().replace(",", " ")
  if text.trim() == "?" { return ["?"] }

  var words = List<Text>()
  for typed in text.words() {
    word = typed.trim_chars(punctuation)
    if not word.is_empty() and not little_words.has(word) { words.push(word) }
  }

  as_question(words) else words
}

// Frees a question's verb and whoever is asked from any marks, as in "ask ada: was it the sea?".
// Other commands aren't read so loosely, since they can't be undone.
fn as_question(typed: [Text]) -> List<Text>? {
  var words = List<Text>()
  for word in typed {
    if words.size < 2 {
      words.append(bare_words([word]).filter(part => not little_words.has(part)))
    } else {
      words.push(word)
    }
  }

  if words is ["ask" | "interview", ..] { words } else { none }
}

// A name can be given by its initial, or as the window shows it, as in "ada+2". "ada+bram"
// isn't a name, since to take it for Ada would pass over Bram.
fn name_of(word: Str) -> Name? {
  (typed, suffix) = word.cut('+')
  if suffix is some(count) and count.chars.any(c => unicode.is_letter(c)) { return none }
  Name.all.first_where(name => typed == name.name or typed == name.name[..1])
}

fn parse_question(words: [Text]) -> Command {
  match words {
    ["about", ..] => :ask_everyone(parse_topic(words[1..]))
    ["everyone" | "everybody" | "all", ..] => :ask_everyone(parse_topic(words[1..]))
    [word] => :interview(name_of(word) else fail Misheard.ask)
    [word, ..] => question_for(name_of(word) else fail Misheard.ask, words[1..])
    [] => fail Misheard.ask
  }
}

fn question_for(name: Name, phrase: [Text]) -> Command {
  topic = parse_topic(phrase) catch e {
    if bare_words(phrase).has("where") { return :interview(name) }
    fail e
  }

  :ask(name, topic)
}

fn parse_topic(phrase: [Text]) -> Topic {
  spec asked = bare_words(phrase)

  // A question is never taken to be about a place that it didn't name.
  claim if succeeds and result is :place(place) { asked.any(word => place.is_named_by(word)) }

  // One that names a place is about the first that it names, whatever its other words are.
  claim if asked.first_where(word => Place.all.any(place => place.is_named_by(word)))
      is some(first) {
    succeeds and result is :place(place) and place.is_named_by(first)
  }

  words = bare_words(phrase)
  for word in words {
    if place_of(word) is some(place) { return :place(place) }
  }

  // An initial only counts by itself, or "a pizza" would be Ada.
  if phrase.filter(word => word != "about") is [word] and name_of(word) is some(name) {
    return :name(name)
  }

  if words.filter_map(word => Name.from_name(word)).first() is some(name) { return :name(name) }
  :feeling(words.filter_map(word => Feeling.from_name(word)).first() else fail Misheard.topic)
}

// Splits words at anything but a letter, so that no mark can hide a name or a topic.
fn bare_words(phrase: [Text]) -> List<Text> {
  text = phrase.join(" ").replace("’", "'")
  parts = unicode.split_where(text, c => c != '\'' and not unicode.is_letter(c))
  parts.map(part => without_ending(part.trim_chars("'"))).filter(word => not word.is_empty())
}

// "The sea's" names a place. "O'clock" and "I'd" stay whole, so that neither leaves an initial.
fn without_ending(word: Str) -> Text {
  (stem, _) = word.cut('\'')
  if stem.size > 1 { stem } else { word }
}

fn place_of(word: Str) -> Place? { Place.all.first_where(place => place.is_named_by(word)) }

fn parse_nudge(words: [Text]) -> Command {
  if words is [word, "down" | "sill"] | [word, "down", "sill"] {
    return :send_down(name_of(word) else fail Misheard.nudge)
  }

  names = words.filter_map(word => name_of(word))
  if names.size < 2 or names.size < words.size { fail Misheard.nudge }
  :merge(names)
}
