// Returns the words for none of `total` raindrops, for one of them, and so on.
fn subjects(total: Size) -> Text {
  List.filled_by(total + 1, count => share_of(count, total).subject()).join(", ")
}

expect subjects(1) == "I never, I"
expect subjects(2) == "Neither of us, One of us, Both of us"
expect subjects(3) == "None of us, One of us, Most of us, All of us"
expect subjects(4) == "None of us, One of us, Half of us, Most of us, All of us"
expect subjects(5) == "None of us, One of us, Two of us, Most of us, Most of us, All of us"
expect share_of(12, 26).subject() == "Twelve of us"
expect share_of(13, 26).subject() == "Half of us"
expect share_of(14, 26).subject() == "Most of us"
expect share_of(25, 26).subject() == "Most of us"
