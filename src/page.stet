// Lays out what's printed, as whole lines. Each block ends with a blank line.
import unicode/wrapping
import ./window { Spot, Window }

const line_width = 76
const cell_width = 9  // This just fits "(Bram+25)".

pub type Page { pub readonly lines: List<Text> = [] }

pub fn Page.new() -> Page { Page {} }

pub fn Page.narrate(edit self, text: Str) { @wrap("", text) }

// Speech is indented, to set it apart from the narrator and from what the player typed.
pub fn Page.quote(edit self, speech: [Text]) {
  for paragraph in speech { @wrap("    ", paragraph) }
}

pub fn Page.verbatim(edit self, text: Str) {
  for line in text.lines() { @lines.push(line) }
  @lines.push("")
}

fn Page.wrap(edit self, indent: Str, text: Str) {
  width = F64(line_width - indent.size)
  for row in wrapping.at_spaces(text, width, word => F64(word.size)) { @lines.push(indent + row) }
  @lines.push("")
}

pub fn Page.draw(edit self, pane: Window) {
  glass_width = window.columns * cell_width
  @lines.push("  .{"-".repeat(glass_width)}.")
  for row in 0..window.rows {
    var line = "  |"
    for column in 0..window.columns { line.add(centered(cell(pane, Spot { column, row }))) }
    @lines.push("{line}|")
  }

  @verbatim("={"=".repeat(glass_width + 4)}=")
}

fn cell(pane: Window, spot: Spot) -> Text {
  members = pane.inside(spot)
  match members {
    [] => ""
    [only] => "({only.name.title()})"
    [first, ..] => "({first.name.title()}+{members.size - 1})"
  }
}

fn centered(label: Str) -> Text {
  label.pad_start((cell_width + label.size) / 2).pad_end(cell_width)
}
