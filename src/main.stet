// Reads the player's lines and prints the kitchen's.
import cli
import io
import ./game { Game }
import ./transcript { Line }

// Argue with a cook over whose spilled spaghetti comes closer to pi.
data Options {
  seed: Int?,  // replay the same evening
}

Options is cli.Cli { seed as "--seed N" }

fn perform(lines: [Line]) {
  for line in lines {
    for row in line.rows() { Console.print(row) }
  }
}

fn play(seed: Int) {
  is_live = Terminal.is_terminal(:input) and Terminal.is_terminal(:output)
  var evening = Game(seed), input = io.stdin()
  perform(evening.open())
  while not evening.is_over {
    Console.print("")
    if is_live { io.write_stdout("> ") }
    match input.read_line() {
      some(typed) => perform(evening.respond(typed.utf8_lossy()))
      none => perform(evening.walk_out())
    }
  }
}

fn main() -> u8 {
  options = cli.read<Options>("noodle") catch e { return cli.report(e) }
  play(options.seed else Random.below(Int.max_value())) catch e {
    return io.report(1, "noodle: {e}")
  }

  0
}
