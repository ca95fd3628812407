// Plays every pairing of cicada broods, prints the standings and films the closest match.
import cli
import io
import ./report
import ./tournament

// Plays every pairing of cicada broods, and prints the standings.
data Options {
  seed: Int = 17,  // decides the birds' appetite, the broods' habits and their luck
}

Options is cli.Cli { seed as "-s --seed N" }

fn main() -> u8 {
  options = cli.read<Options>("after-you") catch e { return cli.report(e) }
  results = tournament.play(options.seed)
  closest = tournament.closest(results.matches)

  io.with_stdout(add => add(report.describe(results, closest))) catch e {
    return io.report(1, "after-you: the standings are incomplete: {e}")
  }

  0
}
