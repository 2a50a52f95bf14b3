// The three ways to cut up a line. For `Ask Ada: sea-salt's?` they give:
// - Words, which spaces and commas separate: "ask", "ada:" and "sea-salt's".
// - Pieces, which any mark but an apostrophe separates: "ask", "ada", "sea" and "salt's".
// - Stems, which are pieces without their endings: "ask", "ada", "sea" and "salt".
part of commands

// Just these marks are trimmed from the ends of a word.
const punctuation = ascii_set(".?!\"'()")

const joining_words: List<Text> = ["into", "to", "toward", "towards", "with"]
const little_words: List<Text> = joining_words + ["the"]

fn words_without_little(line: [u8]) -> List<Text> { without_little(words_of(line)) }

fn words_of(line: [u8]) -> List<Text> {
  text = line.utf8_lossy().lower_ascii().replace(",", " ")
  if text.trim() == "?" { return ["?"] }
  if text.has('&') and takes_ampersands(text) { return split_at_spaces(text.replace("&", " and ")) }
  split_at_spaces(text)
}

// "&" means "and" in a question, a description or a nudge. Only the first two allow a mark before
// their verb.
fn takes_ampersands(text: Str) -> Bool {
  if first_stem(split_at_spaces(text)) is some("ask" | "interview" | "who") { return true }
  (front, _) = text.cut('&')
  without_and(without_little(split_at_spaces(front))) is ["nudge" | "merge", ..]
}

fn split_at_spaces(text: Str) -> List<Text> {
  var words = List<Text>()
  for typed in text.words() {
    word = typed.trim_chars(punctuation)
    if not word.is_empty() { words.push(word) }
  }

  words
}

fn without_little(take words: List<Text>) -> List<Text> {
  words.retain(word => not little_words.has(word))
  words
}

fn without_and(words: [Text]) -> List<Text> { words.filter(word => word != "and") }

// A description is read in pieces, since it needs the ending of "wasn't".
fn pieces_of(phrase: [Text]) -> List<Text> { split_at_marks(phrase, word => copy word) }

// A question is read in stems, so that no mark or ending can hide a name or a topic.
fn stems_of(phrase: [Text]) -> List<Text> { split_at_marks(phrase, word => stem_of(word)) }

fn stems_without_little(typed: Text) -> List<Text> { without_little(stems_of([typed])) }

fn split_at_marks(phrase: [Text], spelled: fn(Str) -> Text) -> List<Text> {
  text = with_plain_apostrophes(phrase.join(" "))
  parts = unicode.split_where(text, c => c != '\'' and not unicode.is_letter(c))
  var words = parts.map(part => spelled(part.trim_chars("'")))
  words.retain(word => not word.is_empty())
  words
}

// This has to come before any test for letters, since Unicode counts ʼ as one.
fn with_plain_apostrophes(text: Str) -> Text {
  var plain = ""
  for c in text.chars {
    plain.push_char(if c is '’' | '´' | '‘' | 'ʼ' | '`' { '\'' } else { c })
  }

  plain
}

// "The sea's" names a place. "O'clock" and "I'd" stay whole, so that neither leaves an initial.
fn stem_of(word: Str) -> Text {
  (stem, _) = word.cut('\'')
  if stem.size > 1 { stem } else { word }
}
