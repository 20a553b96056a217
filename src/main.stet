// Reads the player's lines and prints the kitchen's.
import cli
import io
import tasks
import ./game { Game }
import ./transcript { Line }

// Argue with a cook over whose spilled spaghetti comes closer to pi.
data Options {
  seed: Int?,  // replay the same evening
}

Options is cli.Cli { seed as "--seed N" }

// Her pauses are only acted out for someone who is watching.
fn perform(lines: [Line], is_live: Bool) {
  for line in lines {
    if is_live and line is :cook(mood, _) { _ = tasks.sleep(mood.pause) }
    for row in line.rows() { Console.print(row) }
  }
}

fn play(seed: Int) {
  is_live = Terminal.is_terminal(:input) and Terminal.is_terminal(:output)
  var evening = Game(seed), input = io.stdin()
  perform(evening.open(), is_live)
  while not evening.is_over {
    Console.print("")
    if is_live { io.write_stdout("> ") }
    match input.read_line() {
      some(typed) => perform(evening.respond(typed.utf8_lossy()), is_live)
      none => perform(evening.walk_out(), is_live)
    }
  }
}

fn main() -> u8 {
  options = cli.read<Options>("noodle") catch e { return cli.report(e) }
  play(options.seed else Random.below(Int.max_value())) catch e {
    return io.report(1, "noodle: {e}")
  }

  0
}
