import cli
import io
import ./manual
import ./session

// Promises After the Babies: run for mayor against the computer.
data Options {
  seed: u64?,  // play in the town that this number invents
  easy: Bool,  // face a rival who doesn't plan ahead
}

Options is cli.Cli { seed as "--seed NUMBER" }

// A seed that's picked for the player is short enough to type again.
const random_seeds = 100_000

fn play(options: Options) {
  seed = options.seed else u64(Random.below(random_seeds))
  var (game, opening) = session.start(seed, if options.easy { :hasty } else { :wily })
  Console.print(opening)
  var input = io.stdin()
  while not game.is_over() {
    line = input.read_line() else return Console.print("\n{manual.farewell}")
    Console.print("\n{game.respond(line.utf8_lossy())}")
  }
}

fn main() -> u8 {
  options = cli.read<Options>("promises") catch e { return cli.report(e) }
  play(options) catch e { return io.report(2, "promises: {e}") }
  0
}
