// The helpers here are shared by the tests in commands/, where each subject has a file.

const marks = "!\"#$%()*+,-./:;<=>?@[\\]^_\{|}~“”«»…—¿"
const apostrophes = "'’´‘ʼ`"

// Tries each mark in each gap between the words, and at both ends.
fn expect_marks_read_as_spaces(words: [Text]) {
  plain = parse(words.join(" "))
  for mark in marks.chars {
    for at in 0..=words.size {
      for gap in ["{mark}", "{mark} ", " {mark}", " {mark} "] {
        expect parse("{words[..at].join(" ")}{gap}{words[at..].join(" ")}") == plain
      }
    }
  }
}

// A word of a question, whose meaning is known without parsing it.
type Word =
  | place(Place)
  | thing(Thing)
  | name(Name)
  | feeling(Feeling)
  | filler(Filler)
  | asks_where

type Filler = did | you | have | came | enjoyed | when | past | first | last | time | kind | fright

table Thing | place: Place {
  salt      | :sea
  church    | :clock
  frogs     | :marsh
  lightning | :storm
  queue     | :cloud
}

fn Word.text(self) -> Text {
  match self {
    :place(place) => "the {place.name}"
    :thing(thing) => "the {thing.name}"
    :name(name) => name.title()
    :feeling(feeling) => feeling.name
    :filler(filler) => filler.name
    :asks_where => "Where"
  }
}

fn who(experience: Experience, is_reversed: Bool = false) -> Command {
  :who([Part { experience, is_reversed }])
}

type Description = List<Part> where it.size > 0

// Puts a description into words, with the given word for love.
fn described(parts: [Part], love: Str = "loved") -> Text {
  phrases = parts.map(part => {
    deed: Text = match part.experience {
      :place(place) => "saw the {place.name}"
      :feeling(feeling) => feeling.name
      :feeling_at(feeling, place) => "{feeling.name} the {place.name}"
      :compared(_, _, _) => Part { ..part, is_reversed: false }.echo()
    }

    "{if part.is_reversed { "never" } else { "once" }} {deed.replace("love", love)}"
  })

  phrases.join(" and ")
}
