// These tests run the real main on a simulated machine.
import server/scenarios { becomes_true, run_command, start_command }

const readme: [u8] = embed "../README.md"

fn with_toy(scene: fn()) { scenarios.run(main, autostart: false, scene) }

test "each line is answered before the next is typed, until quit" with scenarios {
  with_toy(() => {
    toy = start_command("")
    expect becomes_true(1s, () => toy.stdout().contains("(Ada)"))
    toy.type_text("nudge ada to bram\n")
    expect becomes_true(1s, () => toy.stdout().contains("    We are Ada and Bram.\n"))
    toy.type_text("quit\n")
    expect toy.wait_for_exit(1s) == 0
  })
}

// Each of its text blocks is a reply, to the last line that's in backticks before it.
test "the example in README.md runs exactly as shown" with scenarios {
  text = readme.utf8_lossy()
  sections = text.split_text("```text\n").list()
  shown = sections[1..].map(section => "{section.cut_text("```").0}\n")
  typed = sections[1..sections.size - 1].map(section => {
    line = section.cut_last('`').0.cut_last('`').1 else panic("no line to type")
    "{line}\n"
  })

  expect typed.size == 3
  with_toy(() => {
    expect run_command("--seed 4", input: typed.join("")).stdout == shown.join("\n")
  })
}

test "the number in the greeting brings the same afternoon back" with scenarios {
  with_toy(() => {
    first = run_command("", input: "ask ada\n")
    (_, rest) = first.stdout.cut_text("number ")
    (seed, _) = (rest else panic("no number")).cut(',')
    expect first.exit_code == 0
    expect run_command("--seed {seed}", input: "ask ada\n") == first
  })
}

test "a seed that's out of range is refused" with scenarios {
  with_toy(() => {
    refused = run_command("--seed {each("-1", "4294967296", "wet")}")
    expect refused.exit_code == 2 and refused.stdout == ""
  })
}

test "a seed that's too large is told the limit" with scenarios {
  with_toy(() => {
    expect run_command("--seed 4294967296", input: "look\n").stderr.contains("4294967295")
  })
}
