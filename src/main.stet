import cli
import io
import printf
import ./expedition { Expedition }
import ./game
import ./screens
import ./steps { Step }

// Lead an expedition to the Pole and back. Type help in the game for its commands.
data Options {
  season: Int?,  // play season N, which always has the same weather and ice
}

Options is cli.Cli { season as "-s --season N" }

fn print_all(lines: [Text]) {
  for line in lines { Console.print(line) }
}

fn play(seed: Int) {
  var trip = Expedition.new(seed)
  print_all(screens.opening(seed) + game.status(trip, []))
  take_commands(edit trip)
}

fn take_commands(edit trip: Expedition) {
  proved require trip.is_under_way()

  // Unless the input can't be read, the game stops only when everyone is home or rescued.
  claim if succeeds { trip.is_over() }

  var input = io.stdin(), plan = List<Step>()
  while trip.leader().status == :out {
    invariant trip.is_under_way() or trip.is_over()

    typed = input.read_line()
    line: Text = if typed is some(bytes) { bytes.utf8_lossy() } else { "quit" }

    // A terminal has shown the line already.
    if not Terminal.is_terminal(:input) { Console.print("> {printf.replace_control_chars(line)}") }
    print_all(game.answer(edit trip, edit plan, line))
  }
}

fn main() -> u8 {
  options = cli.read<Options>("depots") catch e { return cli.report(e) }
  play(options.season else Random.below(100_000)) catch e { return io.report(1, "depots: {e}") }
  0
}
