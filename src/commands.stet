// Reads what the player typed. Case, punctuation and little words such as "the" don't matter.
import unicode
import ./descriptions { Experience, Part, Stance }
import ./places { Feeling, Place }
import ./raindrops { Name }

part commands/nudges, commands/questions, commands/topics, commands/wait_and_quit, commands/who

pub type Topic = place(Place) | feeling(Feeling) | name(Name)

// Whoever is asked or nudged. Only the afternoon knows who "them" is.
pub type Party = name(Name) | them

pub type Command =
  | look
  | wait
  | help
  | topics
  | quit
  | interview(List<Party>)
  | ask(List<Party>, Topic)
  | ask_everyone(Topic)
  | who(List<Part>)
  | merge(List<Party>)
  | send_down(Party)

pub table Misheard | advice: Str {
  verb             | "The rain patters on. Type help to see what you can do."
  ask              | "Ask whom? Give one name from the window, as in: ask ada, or: ask ada about the sea"
  topic            | "That means nothing to a raindrop. Type topics to see what does."
  who              | "Who what? Try: who loved the sea, or: who agrees with ada"
  nudge            | "Nudge whom, and where? Try: nudge ada to bram, or: nudge ada down"
  several_nudges   | "One nudge at a time. Try: nudge ada to bram, or: nudge ada bram cleo"
  wait             | "To let time pass, type wait by itself."
  quit             | "To draw the curtain, type quit by itself."
}

const punctuation = ascii_set(".?!\"'()")
const joining_words: List<Text> = ["into", "to", "toward", "towards", "with"]
const little_words: List<Text> = joining_words + ["the"]

pub fn parse(line: [u8]) -> Command {
  spec heard = as_question(words_of(line))

  // A question goes to the names after the verb, and its topic is found in all the words after
  // them.
  claim if succeeds and result is :ask(parties, topic) {
    heard is some(question)
      and is_put_to(question, parties)
      and parse_topic(question.phrase) == topic
  }

  claim if succeeds and result is :interview(parties) {
    heard is some(question) and is_put_to(question, parties)
  }

  claim if succeeds and result is :ask_everyone(topic) {
    heard is some(question) and parse_topic(question.phrase) == topic
  }

  // A slip among those who are asked refuses a question, whatever its topic.
  claim if heard is not none and has_slip(words_of(line)) { fails Misheard.ask }

  // Any other question that has a topic is never refused, or taken for another command.
  claim if heard is some(question)
      and not has_slip(words_of(line))
      and parse_topic(question.phrase) returns topic {
    if question.asked is ["about" | "everyone" | "everybody" | "all"] {
      succeeds and result == :ask_everyone(topic)
    } else if question.asked.size > 0 and question.asked.all(word => party_of(word) is not none) {
      succeeds and result is :ask(_, found) and found == topic
    }
  }

  // A line with more than one joining word, wherever they stand, is never taken for a merge.
  claim if succeeds and result is :merge(_) {
    all_words(line).count(word => word is "to" | "into" | "toward" | "towards" | "with") <= 1
  }

  typed = words_of(line)
  if as_question(typed) is some(question) { return parse_question(question) }
  if line.trim().is_empty() { return :wait }

  words = without_and(typed)
  verb = words.first() else fail Misheard.verb
  rest = words[1..]
  match verb {
    "look" | "l" => :look
    "wait" | "w" => if stands_alone(verb, line) { :wait } else { fail Misheard.wait }
    "help" | "?" => :help
    "topics" => :topics
    "quit" | "exit" => if stands_alone(verb, line) { :quit } else { fail Misheard.quit }
    "nudge" | "merge" => parse_nudge(rest, all_words(line).count(word => joining_words.has(word)))
    _ if first_unmarked(typed) == "who" => :who(parse_description(typed))
    else => fail Misheard.verb
  }
}

fn words_of(line: [u8]) -> List<Text> { without_little(all_words(line)) }

fn all_words(line: [u8]) -> List<Text> {
  text = line.utf8_lossy().lower_ascii().replace(",", " ")
  if text.trim() == "?" { return ["?"] }
  if text.has('&') and takes_ampersands(text) { return split_at_spaces(text.replace("&", " and ")) }
  split_at_spaces(text)
}

// "&" means "and" in a question, a description or a nudge. Only the first two allow a mark before
// their verb.
fn takes_ampersands(text: Str) -> Bool {
  if first_unmarked(split_at_spaces(text)) is some("ask" | "interview" | "who") { return true }
  (front, _) = text.cut('&')
  without_and(without_little(split_at_spaces(front))) is ["nudge" | "merge", ..]
}

fn split_at_spaces(text: Str) -> List<Text> {
  var words = List<Text>()
  for typed in text.words() {
    word = typed.trim_chars(punctuation)
    if not word.is_empty() { words.push(word) }
  }

  words
}

fn without_little(take words: List<Text>) -> List<Text> {
  words.retain(word => not little_words.has(word))
  words
}

// "And" only matters in saying who is asked.
fn without_and(words: [Text]) -> List<Text> { words.filter(word => word != "and") }

fn unmarked(typed: Text) -> List<Text> { without_little(bare_words([typed])) }

fn first_unmarked(typed: [Text]) -> Text? {
  claim result == typed.flat_map(word => unmarked(word)).first_where(word => word != "and")

  for at, word in typed {
    invariant every earlier in typed[..at].flat_map(other => unmarked(other)) { earlier == "and" }

    proof flat_map_join(typed[..at + 1], typed[at + 1..], other => unmarked(other))
    prove typed.flat_map(other => unmarked(other))
      == typed[..at].flat_map(other => unmarked(other))
        + unmarked(word)
        + typed[at + 1..].flat_map(other => unmarked(other))
    if without_and(unmarked(word)).first() is some(first) { return first }
  }

  none
}

// A name can be given by its initial, or as the window shows it, as in "ada+2". "ada+bram"
// isn't a name, since to take it for Ada would pass over Bram.
fn name_of(word: Str) -> Name? {
  (typed, suffix) = word.cut('+')
  if suffix is some(count) and count.chars.any(c => unicode.is_letter(c)) { return none }
  Name.all.first_where(name => typed == name.name or typed == name.name[..1])
}

fn party_of(word: Str) -> Party? {
  if word == "them" { :them } else { :name(try name_of(word)) }
}

// Splits words at anything but a letter, so that no mark can hide a name or a topic.
fn bare_words(phrase: [Text]) -> List<Text> { split_at_marks(phrase, word => without_ending(word)) }

// These keep their endings, as in "wasn't".
fn whole_words(phrase: [Text]) -> List<Text> { split_at_marks(phrase, word => copy word) }

fn split_at_marks(phrase: [Text], spelled: fn(Str) -> Text) -> List<Text> {
  text = with_plain_apostrophes(phrase.join(" "))
  parts = unicode.split_where(text, c => c != '\'' and not unicode.is_letter(c))
  var words = parts.map(part => spelled(part.trim_chars("'")))
  words.retain(word => not word.is_empty())
  words
}

// This has to come before any test for letters, since Unicode counts ʼ as one.
fn with_plain_apostrophes(text: Str) -> Text {
  var plain = ""
  for c in text.chars {
    plain.push_char(if c is '’' | '´' | '‘' | 'ʼ' | '`' { '\'' } else { c })
  }

  plain
}

// "The sea's" names a place. "O'clock" and "I'd" stay whole, so that neither leaves an initial.
fn without_ending(word: Str) -> Text {
  (stem, _) = word.cut('\'')
  if stem.size > 1 { stem } else { word }
}
