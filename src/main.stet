// The command line of make-target.
import cli

// Sets puzzles in which children combine number cards to make a target.
data Options {}

Options is cli.Cli

fn main() -> u8 {
  _ = cli.read<Options>("make-target") catch e { return cli.report(e) }
  0
}
