// The narrator's refusals, for other tests to share. They're typed out, and not taken from the
// code, so that a change to their words fails a test.

pub const no_verb = "The rain patters on. Type help to see what you can do."

pub const ask_whom =
  "Ask whom? Give one name from the window, as in: ask ada, or: ask ada about the sea"

pub const no_topic = "That means nothing to a raindrop. Type topics to see what does."
pub const who_what = "Who what? Try: who loved the sea, or: who agrees with ada"
pub const nudge_whom = "Nudge whom, and where? Try: nudge ada to bram, or: nudge ada down"
pub const one_nudge = "One nudge at a time. Try: nudge ada to bram, or: nudge ada bram cleo"
pub const wait_alone = "To let time pass, type wait by itself."
pub const quit_alone = "To draw the curtain, type quit by itself."
pub const no_them = "Them? Find somebody first, as in: who loved the sea"

pub fn overhead(name: Str) -> Text { "{name} is still somewhere overhead." }

pub fn on_sill(name: Str) -> Text { "{name} is on the sill, and has said goodbye." }
