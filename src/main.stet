// raindrops [--seed N]
//
// Reads the player's lines, and prints the afternoon's replies.
import cli
import io
import ./afternoon { Afternoon }
import ./page { Page }

// Interview raindrops on a window as they merge. Type help once it has started.
data Options {
  seed: u32?,  // return to the afternoon with this number
}

Options is cli.Cli { seed as "--seed N" }

fn show(page: Page) {
  for line in page.lines { Console.print(line) }
}

fn play(seed: u32) {
  var today = Afternoon(seed), input = io.stdin()
  show(today.opening())
  while not today.is_over {
    line = input.read_line() else return
    Console.print("")
    show(today.respond(line))
  }
}

fn main() -> u8 {
  options = cli.read<Options>("raindrops") catch e { return cli.report(e) }
  play(options.seed else u32(Random.below(100_000))) catch e {
    return io.report(2, "raindrops: {e}")
  }

  0
}
