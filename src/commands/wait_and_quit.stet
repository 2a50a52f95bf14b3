// Neither `wait` nor `quit` can be undone, so each has to stand alone on its line.
part of commands

// Whether a line has no letter or number but its verb's. Even a little word counts here, and so
// does a byte that isn't UTF-8, since it may be a letter in another encoding.
fn stands_alone(verb: Str, line: [u8]) -> Bool {
  text = line.utf8() else return false
  text.char_list().count(c => unicode.is_letter(c) or is_number(c)) == verb.size
}

fn is_number(c: Char) -> Bool {
  unicode.category(c) is :decimal_number | :letter_number | :other_number
}
