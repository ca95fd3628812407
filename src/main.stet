// after-you [--seed N] [--broods FILE] [--film FIRST,SECOND] [--out FILE]
import cli
import io
import system { Disk }
import ./brood_file
import ./entrant { Entrant }
import ./film
import ./film_choice
import ./report
import ./tournament

// Plays every pairing of cicada broods, prints the standings and saves one match as a film.
data Options {
  seed: Int = 17,     // decides the birds' appetite, the broods' habits and their luck
  broods: cli.File?,  // a file of one to eight broods to enter beside the built-in ones
  film: Text?,        // the two broods to film, left and right (the closest match by default)
  out: cli.File?,     // where to save the animated SVG (standoff.svg by default)
}

Options is cli.Cli {
  seed as "-s --seed N",
  broods as "-b --broods FILE",
  film as "-f --film FIRST,SECOND",
  out as "-o --out FILE"
}

fn main() -> u8 {
  // There's one tournament. The film is of the match that --film names, or else of the closest.
  claim tournament.play.calls.size <= 1
  claim before film.make(filmed) {
    last cli.read<Options> returned given
      and last tournament.play returned night
      and match given.film {
        some(names) => last film_choice.find(night, names) returned found and filmed == found
        none => filmed == night.feature()
      }
  }

  // The report is of that tournament and its closest match, and names the match that was filmed.
  claim before report.describe(described, nearest, named) {
    last tournament.play returned night
      and described == night
      and nearest == night.feature()
      and last cli.read<Options> returned given
      and (named is none) == (given.film is none)
      and film.make(named else nearest) returned _
  }

  // The broods that play are those that were read, and if they're refused, nothing is saved.
  claim before tournament.play(_, entered) {
    last read_entrants returned found and entered == found
  }

  claim before io.save_or_print(_, _) { read_entrants returned _ }

  // Nor is anything saved if --film is refused.
  claim before io.save_or_print(_, _) {
    last cli.read<Options> returned given and (given.film is none or film_choice.find returned _)
  }

  // The film is all that's written, and only to a path that has passed its check.
  claim never uses files except [files.read, io.save_or_print]
  claim io.save_or_print.calls.size <= 1
  claim before io.save_or_print(out, _) {
    last check_replaceable(checked) returned _ and out == checked
  }

  options = cli.read<Options>("after-you", reject_repeats: true) catch e { return cli.report(e) }
  path: Path = options.out?.path() else "standoff.svg"
  entrants = read_entrants(options.broods, path) catch e {
    return io.report(2, "after-you: the broods weren't entered: {e}")
  }

  results = tournament.play(options.seed, entrants)
  closest = results.feature()
  chosen = options.film.map(names => film_choice.find(results, names)) catch e {
    return io.report(2, "after-you: {e}")
  }

  check_replaceable(path) catch e {
    return match e {
      Irreplaceable(refusal) => io.report(2, "after-you: {refusal}")
      io.Error(cause) => io.report(1, "after-you: the film wasn't saved: {cause}")
    }
  }

  // This has to be asked before the save, which replaces the file.
  does_film_take_stdout = takes_stdout(path)

  // The film is saved first, so that a reader who stops early, as `head` does, can't lose it.
  io.save_or_print(path, add => add(film.make(chosen else closest))) catch e {
    return io.report(1, "after-you: the film wasn't saved: {e}")
  }

  standings = report.describe(results, closest, chosen)
  if does_film_take_stdout {
    io.print_error(standings.trim_end())
    return 0
  }

  io.with_stdout(add => add(standings)) catch e {
    return io.report(1, "after-you: the standings are incomplete: {e}")
  }

  0
}

type FilmInTheWay {}

FilmInTheWay is Shown {
  fn text(self) -> LogLine { "their file is also where the film would go (see --out)" }
}

fn read_entrants(file: cli.File?, film_path: Path) -> List<Entrant> {
  path = file?.path() else return []

  // If either path can't be looked at, it's for the read or the save to say why.
  if (io.is_same_file(path, film_path) catch _ { false }) { fail FilmInTheWay {} }
  brood_file.parse(io.read(path))
}

type Irreplaceable = not_svg(Text) | unreadable(io.Error)

Irreplaceable is Shown {
  fn text(self) -> LogLine {
    match self {
      :not_svg(name) => "the film would replace {name}, which doesn't begin with <svg (see --out)"
      :unreadable(cause) => "the film would replace a file that can't be read: {cause} (see --out)"
    }
  }
}

// Fails if the film would replace a file that it may not, or if the path can't be looked at.
fn check_replaceable(path: Path) {
  // An ordinary file only passes if it's empty or begins with <svg, or if it stands for a stream.
  claim never uses files except [files.read]
  claim every contents: List<u8> {
    if succeeds and io.holds(path.display(), contents) {
      contents.is_empty()
        or contents.starts_with("<svg")
        or (last io.stat(path) returned found and found?.kind != :file)
        or is_link_to_stream(path) returned true
    }
  }

  if io.stat(path)?.kind != :file or is_link_to_stream(path) { return }

  var start: [u8; 4] = [0; 4]
  size = io.open(path).read_at(0, edit start) catch e { fail Irreplaceable.unreadable(e) }
  if size > 0 and start[..size] != "<svg".bytes { fail Irreplaceable.not_svg(path.display()) }
}

// Whether this is a link to the file that standard output or error is writing to, as /dev/stdout is
// after `>> file`. A save writes to that stream, and replaces nothing.
fn is_link_to_stream(path: Path) -> Bool {
  // Neither of the last two tests will do alone. A stream may have the file open only to read, and
  // `:same`, for a link that a save wouldn't follow, is also the answer if the disk fails.
  io.stat_no_follow(path)?.kind == :link
    and (io.is_same_file(path, "/dev/stdout") or io.is_same_file(path, "/dev/stderr"))
    and Disk.save_target(path) is :same
}

// Whether this is the file or the pipe that standard output goes to, by any name. A terminal or
// /dev/null can be shared. If the path can't be looked at, it's for the save to say why.
fn takes_stdout(path: Path) -> Bool {
  (io.is_same_file(path, "/dev/stdout") and io.stat(path)?.kind != :char_device) catch _ { false }
}
