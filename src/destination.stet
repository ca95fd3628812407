// Where the film may go, and saving it there.
import io
import system { Disk }

// Why the film may not go to a path.
pub type Refusal = file_of_broods | not_svg(Text) | unreadable(io.Error)

pub Refusal is Shown {
  fn text(self) -> LogLine {
    match self {
      :file_of_broods => "their file is also where the film would go (see --out)"
      :not_svg(name) => "the film would replace {name}, which doesn't begin with <svg (see --out)"
      :unreadable(cause) => "the film would replace a file that can't be read: {cause} (see --out)"
    }
  }
}

// Fails if the path leads to the file of broods, whatever that holds.
pub fn check_spares_broods(path: Path, broods: Path?) {
  file = broods else return

  // If either path can't be looked at, it's for the read or the save to say why.
  if (io.is_same_file(file, path) catch _ { false }) { fail Refusal.file_of_broods }
}

// The film is only made once the path has passed its check.
pub fn save(path: Path, make_film: fn() -> Text) {
  check_replaceable(path)
  io.save_or_print(path, add => add(make_film()))
}

// Fails if the film would replace a file that it may not, or if the path can't be looked at.
pub fn check_replaceable(path: Path) {
  // An ordinary file only passes if it's empty or begins with <svg, or if it stands for a stream.
  claim never uses files except [files.read]
  claim every contents: List<u8> {
    if succeeds and io.holds(path.display(), contents) {
      contents.is_empty()
        or contents.starts_with("<svg")
        or (last io.stat(path) returned found and found?.kind != :file)
        or is_link_to_stream(path) returned true
    }
  }

  if io.stat(path)?.kind != :file or is_link_to_stream(path) { return }

  var start: [u8; 4] = [0; 4]
  size = io.open(path).read_at(0, edit start) catch e { fail Refusal.unreadable(e) }
  if size > 0 and start[..size] != "<svg".bytes { fail Refusal.not_svg(path.display()) }
}

// Whether this is a link to the file that standard output or error is writing to, as /dev/stdout is
// after `>> file`. A save writes to that stream, and replaces nothing.
fn is_link_to_stream(path: Path) -> Bool {
  // Neither of the last two tests will do alone. A stream may have the file open only to read, and
  // `:same`, for a link that a save wouldn't follow, is also the answer if the disk fails.
  io.stat_no_follow(path)?.kind == :link
    and (io.is_same_file(path, "/dev/stdout") or io.is_same_file(path, "/dev/stderr"))
    and Disk.save_target(path) is :same
}

// Whether this is the file or the pipe that standard output goes to, by any name. A terminal or
// /dev/null can be shared. If the path can't be looked at, it's for the save to say why.
pub fn takes_stdout(path: Path) -> Bool {
  (io.is_same_file(path, "/dev/stdout") and io.stat(path)?.kind != :char_device) catch _ { false }
}
