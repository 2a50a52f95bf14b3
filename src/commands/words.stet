// The three ways to cut up a line. For `Ask Ada: sea-salt's?` they give:
// - Words, which spaces and commas separate: "ask", "ada:" and "sea-salt's".
// - Pieces, which any mark but an apostrophe separates: "ask", "ada", "sea" and "salt's".
// - Stems, which are pieces without their endings: "ask", "ada", "sea" and "salt".
part of commands

// Just these marks are trimmed from the ends of a word.
const punctuation = ascii_set(".?!\"'()")

const joining_words: List<Text> = ["into", "to", "toward", "towards", "with"]
const little_words: List<Text> = joining_words + ["the"]

fn words_of(line: [u8]) -> List<Text> {
  text = line.utf8_lossy().lower_ascii().replace(",", " ")
  if text.trim() == "?" { return ["help"] }  // Anywhere else it's punctuation.
  if text.has('&') and takes_ampersands(text) { return split_at_spaces(text.replace("&", " and ")) }
  split_at_spaces(text)
}

fn split_at_spaces(text: Str) -> List<Text> {
  var words = List<Text>()
  for typed in text.words() {
    word = typed.trim_chars(punctuation)
    if not word.is_empty() { words.push(word) }
  }

  words
}

fn without_little(words: [Text]) -> List<Text> { words.filter(word => not little_words.has(word)) }

fn without_and(words: [Text]) -> List<Text> { words.filter(word => word != "and") }

// Fillers are passed over before any verb, and among a nudge's names.
fn is_filler(word: Str) -> Bool { word == "and" or little_words.has(word) }

// A description is read in pieces, since it needs the ending of "wasn't".
fn pieces_of(text: Str) -> List<Text> { split_at_marks(text, piece => copy piece) }

// A question is read in stems, so that no mark or ending can hide a name or a topic.
fn stems_of(words: [Text]) -> List<Text> {
  split_at_marks(words.join(" "), piece => stem_of(piece))
}

fn stems_without_little(word: Str) -> List<Text> {
  var stems = split_at_marks(word, piece => stem_of(piece))
  stems.retain(stem => not little_words.has(stem))
  stems
}

fn split_at_marks(text: Str, spelled: fn(Str) -> Text) -> List<Text> {
  plain = with_plain_apostrophes(text)
  parts = unicode.split_where(plain, c => c != '\'' and not unicode.is_letter(c))
  var pieces = parts.map(part => spelled(part.trim_chars("'")))
  pieces.retain(piece => not piece.is_empty())
  pieces
}

// This has to come before any test for letters, since Unicode counts ʼ as one.
fn with_plain_apostrophes(text: Str) -> Text {
  var plain = ""
  for c in text.chars {
    plain.push_char(if c is '’' | '´' | '‘' | 'ʼ' | '`' { '\'' } else { c })
  }

  plain
}

// "The sea's" names a place. "O'clock" and "I'd" stay whole, so that neither leaves an initial.
fn stem_of(piece: Str) -> Str {
  (stem, _) = piece.cut('\'')
  if stem.size > 1 { stem } else { piece }
}
