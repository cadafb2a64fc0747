import cli
import ./setup
import ./views

// Promises After the Babies: run for mayor against the computer.
data Options {
  seed: u64?,  // play in the town that this number invents
}

Options is cli.Cli { seed as "--seed NUMBER" }

// A seed that's picked for the player is short enough to type again.
const random_seeds = 100_000

fn main() -> u8 {
  options = cli.read<Options>("promises") catch e { return cli.report(e) }
  invented = setup.invent(options.seed else u64(Random.below(random_seeds)))
  Console.print("{invented.name}\n\n{views.map(invented)}")
  0
}
