// Small pieces of English grammar.

const number_words: List<Text> = [
  "zero", "one", "two", "three", "four", "five", "six", "seven", "eight", "nine", "ten", "eleven",
  "twelve", "thirteen", "fourteen", "fifteen", "sixteen", "seventeen", "eighteen", "nineteen",
]

// Spells out numbers below thirty, which is more than an afternoon's raindrops.
pub fn number(n: Size) -> Text {
  match n {
    0..=19 => number_words[n]
    20 => "twenty"
    21..=29 => "twenty-{number_words[n - 20]}"
    else => "{n}"
  }
}

// Returns "a", "a and b" or "a, b and c".
pub fn listed(items: [Text]) -> Text {
  if items.size <= 1 { return items.join("") }
  "{items[..items.size - 1].join(", ")} and {items[items.size - 1]}"
}

// Returns the ways to spell a noun's plural. It knows just the irregular ones in the places'
// stories.
pub fn plurals(noun: Str) -> List<Text> {
  match noun {
    "baby" | "laundry" => ["{noun.trim_suffix("y")}ies"]
    "echo" => ["echoes"]
    "handkerchief" => ["handkerchiefs", "handkerchieves"]
    "leaf" => ["leaves"]
    "snowman" => ["snowmen"]
    "tooth" => ["teeth"]
    _ if noun.ends_with("ch") or noun.ends_with("sh") => ["{noun}es"]
    else => ["{noun}s"]
  }
}

pub fn capitalized(phrase: Str) -> Text {
  first = phrase.first_bytes(1)
  "{first.upper_ascii()}{phrase[first.size..]}"
}

expect [0, 13, 20, 26, 30].map(n => number(n)).join(" ") == "zero thirteen twenty twenty-six 30"
expect listed(["a"]) == "a"
expect listed(["a", "b"]) == "a and b"
expect listed(["a", "b", "c"]) == "a, b and c"
expect capitalized("most of us") == "Most of us"
