// after-you [--seed N] [--broods FILE] [--film FIRST,SECOND] [--out FILE]
import cli
import io
import ./brood_file
import ./destination
import ./entrant { Entrant }
import ./film
import ./film_choice
import ./report
import ./tournament

// Plays every pairing of cicada broods, prints the standings and saves one match as a film.
data Options {
  seed: Int = 17,     // decides the birds' appetite, the broods' habits and their luck
  broods: cli.File?,  // a file of one to eight broods to enter beside the built-in ones
  film: Text?,        // the two broods to film, left and right (the closest match by default)
  out: cli.File?,     // where to save the animated SVG (standoff.svg by default)
}

Options is cli.Cli {
  seed as "-s --seed N",
  broods as "-b --broods FILE",
  film as "-f --film FIRST,SECOND",
  out as "-o --out FILE"
}

fn main() -> u8 {
  // There's one tournament. The film is of the match that --film names, or else of its feature.
  claim tournament.play.calls.size <= 1
  claim before film.make(filmed) {
    last cli.read<Options> returned given
      and last tournament.play returned night
      and match given.film {
        some(names) => last film_choice.find(night, names) returned found and filmed == found
        none => filmed == film_choice.feature(night)
      }
  }

  // The report is of that tournament and its feature, and names the match that was filmed.
  claim before report.describe(described, featured, named) {
    last tournament.play returned night
      and described == night
      and featured == film_choice.feature(night)
      and last cli.read<Options> returned given
      and (named is none) == (given.film is none)
      and film.make(named else featured) returned _
  }

  // The broods that play are those that were read, and if they're refused, nothing is saved.
  claim before tournament.play(_, entered) {
    last read_entrants returned found and entered == found
  }

  claim before io.save_or_print(_, _) { read_entrants returned _ }

  // Nor is anything saved if --film is refused.
  claim before io.save_or_print(_, _) {
    last cli.read<Options> returned given and (given.film is none or film_choice.find returned _)
  }

  // The film is all that's written, and only to a path that has passed both of its checks.
  claim never uses files except [files.read, io.save_or_print]
  claim io.save_or_print.calls.size <= 1
  claim before io.save_or_print(out, _) {
    last destination.check_replaceable(checked) returned _ and out == checked
  }

  claim before io.save_or_print(out, _) {
    last destination.check_spares_broods(checked, _) returned _ and out == checked
  }

  options = cli.read<Options>("after-you", reject_repeats: true) catch e { return cli.report(e) }
  film_path: Path = options.out?.path() else "standoff.svg"
  broods_path = options.broods?.path()
  entrants = {
    destination.check_spares_broods(film_path, broods_path)
    read_entrants(broods_path)
  } catch e {
    return io.report(2, "after-you: the broods weren't entered: {e}")
  }

  night = tournament.play(options.seed, entrants)
  featured = film_choice.feature(night)
  chosen = options.film.map(names => film_choice.find(night, names)) catch e {
    return io.report(2, "after-you: {e}")
  }

  // This has to be asked before the save, which replaces the file.
  does_film_take_stdout = destination.takes_stdout(film_path)

  // The film is saved first, so that a reader who stops early, as `head` does, can't lose it.
  destination.save(film_path, () => film.make(chosen else featured)) catch e {
    return match e {
      destination.Refusal(refusal) => io.report(2, "after-you: {refusal}")
      io.Error(cause) => io.report(1, "after-you: the film wasn't saved: {cause}")
    }
  }

  print(report.describe(night, featured, chosen), does_film_take_stdout) catch e {
    return io.report(1, "after-you: the standings are incomplete: {e}")
  }

  0
}

fn read_entrants(file: Path?) -> List<Entrant> {
  path = file else return []
  brood_file.parse(io.read(path))
}

// The text goes to standard error if it would otherwise end up in the film.
fn print(text: Str, does_film_take_stdout: Bool) {
  if does_film_take_stdout {
    io.print_error(text.trim_end())
  } else {
    io.with_stdout(add => add(text))
  }
}
