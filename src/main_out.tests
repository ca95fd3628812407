// Where the command saves the film, with --out or without, and what it may replace there.
import file_details
import system { Disk, Fs }
import unix { FileControl, FileInfo }
import server/scenarios { CommandResult, main_host, read_file, run_command, write_file }
import ./main { all_files, expect_refused, expect_stopped, with_tool }
import ./main_broods { lurkers, standings_with_lurkers }

test "says so when the film can't be saved" with scenarios {
  why = "the film wasn't saved: \"nowhere/film.svg\": no such file or folder"
  with_tool(() => expect_stopped("--out nowhere/film.svg", 1, why))
}

fn not_svg(name: Str) -> Text {
  "the film would replace {name}, which doesn't begin with <svg (see --out)"
}

fn unreadable(name: Str) -> Text {
  "the film would replace a file that can't be read: \"{name}\": access is denied (see --out)"
}

test "-o typed for -b doesn't cost the file of broods" with scenarios {
  with_tool(() => {
    write_file("broods.txt", lurkers)
    expect_refused("--seed 6 -o broods.txt", not_svg("broods.txt"))
    expect run_command("--seed 6 -b broods.txt") == CommandResult { stdout: standings_with_lurkers }
  })
}

test "an SVG that begins with an XML declaration isn't replaced" with scenarios {
  with_tool(() => {
    write_file("drawing.svg", "<?xml version=\"1.0\"?>\n<svg/>\n")
    expect_refused("--out drawing.svg", not_svg("drawing.svg"))
  })
}

// The ways for the film to reach a file. `given` is the name that leads to it.
table Route       | arguments: Str     | given: Str     | file: Str {
  by_default      | ""                 | "standoff.svg" | "standoff.svg"
  named           | "-o kept.txt"      | "kept.txt"     | "kept.txt"
  linked          | "--out near"       | "near"         | "kept.txt"
  linked_twice    | "--out far"        | "far"          | "kept.txt"
  default_is_link | "-f Scouts,Echoes" | "standoff.svg" | "kept.txt"
}

fn lay_out(route: Route, contents: [u8], is_readable: Bool) {
  write_file(route.file, contents)
  main_host().edit_disk(disk => {
    with Fs, Disk, FileInfo, FileControl = edit disk {
      file_details.make_symlink("kept.txt", "near")
      file_details.make_symlink("near", "far")
      if route is :default_is_link { file_details.make_symlink("kept.txt", "standoff.svg") }
      if not is_readable { file_details.chmod("./{route.file}", 0o200) }
    }
  })
}

fn expect_only_replaced_if_allowed(route: Route, contents: [u8], is_readable: Bool) {
  with_tool(() => {
    lay_out(route, contents, is_readable)
    if not is_readable {
      expect_refused(route.arguments, unreadable(route.given))
    } else if contents.is_empty() or contents.starts_with("<svg") {
      run = run_command(route.arguments)
      expect run.exit_code == 0 and run.stderr == ""
      expect read_file(route.file)?.contains("Still nobody moved.") == true
    } else {
      expect_refused(route.arguments, not_svg(route.given))
    }
  })
}

test "the film only replaces a file that can be read, and is empty or begins with <svg"
    with scenarios {
  contents =
    each("", "<svg", "<svg/>\n", "<", "<sv", "<SVG", "\n<svg", "\u{feff}<svg", "<?xml?><svg")
  expect_only_replaced_if_allowed(each(Route.all), contents, each(true, false))
}

type Overlap = Int where 0 <= it <= 4

test "that goes for any bytes, however much of <svg comes first" (
  route: Route,
  overlap: Overlap,
  rest: List<u8>,
) with scenarios {
  expect_only_replaced_if_allowed(route, concat(["<svg"[..overlap], rest]), true)
}

test "a file isn't taken for missing or empty because the disk failed" with scenarios {
  with_tool(() => {
    route = each(Route.named, :linked)
    lay_out(route, lurkers, true)
    failing_call = each(0..20)
    main_host().edit_disk(disk => { disk.failing_calls = [failing_call] })
    expect run_command(route.arguments).exit_code is 1 | 2
    expect all_files().get("kept.txt") == lurkers.bytes
  })
}
