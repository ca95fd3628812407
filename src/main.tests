// These tests run the real main on a simulated machine.
import file_details
import system { Disk, Fs }
import unix { FileControl, FileInfo }
import server/scenarios { CommandResult, main_host, read_file, run_command, write_file }
import ./projector { Projector }

fn with_tool(scene: fn()) { scenarios.run(main, autostart: false, scene) }

fn all_files() -> Map<Text, List<u8>> { main_host().edit_disk(disk => disk.files) }

// The command gives just this message, prints no standings, and makes or changes no file.
fn expect_stopped(arguments: Str, exit_code: Int, why: Str) {
  before = all_files()
  expect run_command(arguments) == CommandResult { exit_code, stderr: "after-you: {why}\n" }
  expect all_files() == before
}

fn expect_refused(arguments: Str, why: Str) { expect_stopped(arguments, 2, why) }

const standings_for_17 = """
  28 matches. The birds had room for 21 cicadas in each, but nobody was told.

  Brood       Points  Won  Drawn  Lost  Safe  Eaten  Buried  Their rule
  Bluffers       678    5      0     2   218     62       0  feint, and wait for somebody to believe it
  Echoes         641    4      0     3   207     73       0  rush when the other side rushes
  Skeptics       628    3      0     4   224     56       0  hear a rush, and send someone to check
  Stragglers     626    7      0     0   259     21       0  hold until the last minute
  Hotheads       582    1      0     6   139    141       0  all go early, whatever they hear
  Scouts         536    2      0     5   174    106       0  send up a few, and follow if any live
  Commuters      467    1      0     6   151    129       0  leave in even batches until dawn
  Gentlefolk     450    5      0     2   200      0      80  wait until the others have all gone

  Closest match: Scouts 81, Stragglers 90.

  """

test "prints the standings, which the seed decides" with scenarios {
  with_tool(() => {
    expect run_command("") == CommandResult { stdout: standings_for_17 }
    expect run_command("--seed 17") == CommandResult { stdout: standings_for_17 }
    expect run_command("--seed 2").stdout.contains("Closest match: Stragglers 85, Commuters 91.")
  })
}

test "refuses a seed that isn't a number" with scenarios {
  with_tool(() => expect_refused("--seed x", "--seed has to be an integer (see --help)"))
}

test "saves the closest match as a film" with scenarios {
  with_tool(() => {
    expect run_command("").exit_code == 0
    expect run_command("--seed 2 --out other.svg").exit_code == 0
    expect read_file("standoff.svg")?.contains("Scouts 81, Stragglers 90</title>") == true
    expect read_file("other.svg")?.contains("Stragglers 85, Commuters 91</title>") == true
  })
}

test "says so when the film can't be saved" with scenarios {
  why = "the film wasn't saved: \"nowhere/film.svg\": no such file or folder"
  with_tool(() => expect_stopped("--out nowhere/film.svg", 1, why))
}

// A row of the standings, as its words.
fn printed_row(row: tournament.Standing) -> Text {
  results = "{row.points} {row.won} {row.drawn} {row.lost}"
  "{row.player.title()} {results} {row.safe} {row.eaten} {row.buried} {row.player.motto()}"
}

test "what's printed and saved is that seed's tournament, whatever the seed" (seed: Int)
    with scenarios {
  results = tournament.play(seed)
  closest = tournament.closest(results.matches)
  (left, right) = (closest.players.left, closest.players.right)
  points = closest.at_dawn.points
  with_tool(() => {
    run = run_command("--seed={seed}")
    expect run.exit_code == 0 and run.stderr == ""
    expect read_file("standoff.svg") == film.make(closest)

    lines = run.stdout.lines().map(line => line.words().list().join(" "))
    expect lines.size == 13 and lines[0].contains(" room for {results.appetite} cicadas ")
    expect lines[3..11]
      == tournament.standings(results.players, results.matches).map(row => printed_row(row))
    expect lines[12]
      == "Closest match: {left.title()} {points.left}, {right.title()} {points.right}."
  })
}

const lurkers = """
  # Blank lines, and lines like this one, are skipped.
  brood Lurkers: let the others feed the birds
    send all if safe > 0
    send 2 if heard > 11 and buried = 40
    feint 20 if turn = 3
    send all if turn = 6

  """

fn expect_printed(arguments: Str, broods: Str, stdout: Str) {
  with_tool(() => {
    write_file("broods.txt", broods)
    expect run_command(arguments) == CommandResult { stdout }

    // The film is of the match that's named last.
    score = stdout.cut_last(':').1?.trim().trim_suffix(".") else panic("no match is named")
    expect read_file("standoff.svg")?.contains(": {score}</title>") == true
  })
}

const standings_with_lurkers = """
  36 matches. The birds had room for 22 cicadas in each, but nobody was told.

  Brood       Points  Won  Drawn  Lost  Safe  Eaten  Buried  Their rule
  Bluffers       747    6      0     2   253     67       0  feint, and wait for somebody to believe it
  Skeptics       735    4      0     4   249     71       0  hear a rush, and send someone to check
  Stragglers     734    8      0     0   291     29       0  hold until the last minute
  Echoes         688    3      0     5   183    137       0  rush when the other side rushes
  Lurkers        661    3      0     5   191    129       0  let the others feed the birds
  Scouts         651    4      0     4   254     66       0  send up a few, and follow if any live
  Hotheads       638    1      0     7   166    154       0  all go early, whatever they hear
  Commuters      544    3      0     5   203    117       0  leave in even batches until dawn
  Gentlefolk     446    4      0     4   178     22     120  wait until the others have all gone

  Lurkers 78, Scouts 92
  Lurkers 92, Echoes 78
  Lurkers 92, Bluffers 78
  Lurkers 78, Stragglers 92
  Lurkers 78, Hotheads 92
  Lurkers 78, Commuters 92
  Lurkers 87, Skeptics 83
  Lurkers 78, Gentlefolk 92

  Closest match with an entered brood: Lurkers 87, Skeptics 83.

  """

test "enters a brood beside the built-in ones" with scenarios {
  expect_printed("--seed 6 --broods broods.txt", lurkers, standings_with_lurkers)
}

test "enters several, which may tie and may never move" with scenarios {
  others = """

    brood Larks: up before anybody
    send all

    brood Sleepers: five more years

    brood Dozers: what they said
    wait
    send all

    """

  printed = """
    66 matches. The birds had room for 22 cicadas in each, but nobody was told.

    Brood       Points  Won  Drawn  Lost  Safe  Eaten  Buried  Their rule
    Bluffers       995    9      0     2   329    111       0  feint, and wait for somebody to believe it
    Skeptics       983    7      0     4   325    115       0  hear a rush, and send someone to check
    Stragglers     982   11      0     0   367     73       0  hold until the last minute
    Echoes         936    6      0     5   259    181       0  rush when the other side rushes
    Lurkers        909    6      0     5   267    173       0  let the others feed the birds
    Scouts         899    7      0     4   330    110       0  send up a few, and follow if any live
    Hotheads       886    4      0     7   242    198       0  all go early, whatever they hear
    Larks          858    2      0     9   198    242       0  up before anybody
    Commuters      792    6      0     5   279    161       0  leave in even batches until dawn
    Gentlefolk     538    5      2     4   218     22     200  wait until the others have all gone
    Sleepers         0    0      2     9     0      0     440  five more years
    Dozers           0    0      2     9     0      0     440  what they said

    Lurkers 78, Scouts 92
    Lurkers 92, Echoes 78
    Lurkers 92, Bluffers 78
    Lurkers 78, Stragglers 92
    Lurkers 78, Hotheads 92
    Lurkers 78, Commuters 92
    Lurkers 87, Skeptics 83
    Lurkers 78, Gentlefolk 92
    Lurkers 92, Larks 78
    Lurkers 78, Sleepers 0
    Lurkers 78, Dozers 0
    Larks 78, Scouts 92
    Larks 78, Echoes 92
    Larks 78, Bluffers 92
    Larks 78, Stragglers 92
    Larks 78, Hotheads 92
    Larks 78, Commuters 92
    Larks 78, Skeptics 92
    Larks 78, Gentlefolk 92
    Larks 78, Sleepers 0
    Larks 78, Dozers 0
    Sleepers 0, Scouts 78
    Sleepers 0, Echoes 78
    Sleepers 0, Bluffers 78
    Sleepers 0, Stragglers 78
    Sleepers 0, Hotheads 78
    Sleepers 0, Commuters 78
    Sleepers 0, Skeptics 78
    Sleepers 0, Gentlefolk 0
    Sleepers 0, Dozers 0
    Dozers 0, Scouts 78
    Dozers 0, Echoes 78
    Dozers 0, Bluffers 78
    Dozers 0, Stragglers 78
    Dozers 0, Hotheads 78
    Dozers 0, Commuters 78
    Dozers 0, Skeptics 78
    Dozers 0, Gentlefolk 0

    Closest match with an entered brood: Sleepers 0, Gentlefolk 0.

    """

  expect_printed("--seed 6 -b broods.txt", lurkers + others, printed)
}

test "enters a brood with the longest name, from an untidy Windows file" with scenarios {
  lines = [
    "brood Statisticals:   count <everything> & then: go  ",
    "",
    "  wait if turn = 5",
    "  send   40 if eaten > 0 and turn > 3",
    "  send 30 if total > 39",
    "  feint all if turn < 5 and heard = 0",
    "  send 1 if turn = 6",
    "",
  ]

  printed = """
    36 matches. The birds had room for 20 cicadas in each, but nobody was told.

    Brood         Points  Won  Drawn  Lost  Safe  Eaten  Buried  Their rule
    Bluffers         768    6      0     2   253     67       0  feint, and wait for somebody to believe it
    Echoes           740    3      0     5   222     98       0  rush when the other side rushes
    Stragglers       737    8      0     0   298     22       0  hold until the last minute
    Statisticals     712    5      0     3   248     72       0  count <everything> & then: go
    Skeptics         704    4      0     4   246     74       0  hear a rush, and send someone to check
    Hotheads         672    0      0     8   160    160       0  all go early, whatever they hear
    Scouts           605    4      0     4   243     77       0  send up a few, and follow if any live
    Commuters        558    3      0     5   210    110       0  leave in even batches until dawn
    Gentlefolk       432    3      0     5   160     40     120  wait until the others have all gone

    Statisticals 84, Scouts 88
    Statisticals 88, Echoes 84
    Statisticals 88, Bluffers 84
    Statisticals 84, Stragglers 88
    Statisticals 88, Hotheads 84
    Statisticals 84, Commuters 88
    Statisticals 108, Skeptics 64
    Statisticals 88, Gentlefolk 84

    Closest match with an entered brood: Statisticals 84, Commuters 88.

    """

  expect_printed("--seed 81 --broods broods.txt", lines.join("\r\n"), printed)
}

// The message is the same whether or not the film could have replaced what's in standoff.svg.
fn expect_not_entered(arguments: Str, broods: Str, why: Str) {
  with_tool(() => {
    write_file("broods.txt", broods)
    write_file("standoff.svg", each("<svg>an earlier film</svg>", broods))
    expect_refused(arguments, "the broods weren't entered: {why}")
  })
}

test "refuses a bad line, and says which it is and what's wrong" with scenarios {
  (broods, why) = each(
    (
      "# The birds keep their secret.\nbrood Peekers: know too much\n\nsend all if appetite < 20\n",
      "line 4: a test's word has to be turn, heard, total, buried, eaten or safe",
    ),
    (
      "brood Larks: up before anybody\nsend all\nbrood SCOUTS: the real ones\nsend 3\n",
      "line 3: another brood has that name, ignoring case",
    ),
    (
      "brood Crowds: more than there are\nsend 41 if turn = 3\n",
      "line 2: send and feint need a number from 1 to 40, or all",
    ),
  )

  expect_not_entered("--broods broods.txt", broods, why)
}

test "refuses a file that's missing or has no brood" with scenarios {
  (file, why) = each(
    ("other.txt", "\"other.txt\": no such file or folder"),
    ("broods.txt", "the file has no brood in it"),
  )

  expect_not_entered("--broods {file}", "# Nobody yet.\n", why)
}

test "refuses a file that's also where the film would go" with scenarios {
  arguments = each("--broods broods.txt --out ./broods.txt", "-b standoff.svg")
  expect_not_entered(arguments, lurkers, "their file is also where the film would go (see --out)")
}

const standings_with_copycats = """
  36 matches. The birds had room for 22 cicadas in each, but nobody was told.

  Brood       Points  Won  Drawn  Lost  Safe  Eaten  Buried  Their rule
  Bluffers       775    7      0     1   296     24       0  feint, and wait for somebody to believe it
  Skeptics       745    4      0     4   229     91       0  hear a rush, and send someone to check
  Stragglers     735    8      0     0   276     44       0  hold until the last minute
  Echoes         728    3      0     5   202    118       0  rush when the other side rushes
  Hotheads       679    2      0     6   166    154       0  all go early, whatever they hear
  Scouts         528    3      0     5   189    131       0  send up a few, and follow if any live
  Commuters      500    2      0     6   156    164       0  leave in even batches until dawn
  Gentlefolk     354    3      1     4   138     22     160  wait until the others have all gone
  Copycats       354    3      1     4   138     22     160  go when they go

  Copycats 0, Scouts 78
  Copycats 92, Echoes 78
  Copycats 78, Bluffers 92
  Copycats 0, Stragglers 78
  Copycats 92, Hotheads 78
  Copycats 0, Commuters 78
  Copycats 92, Skeptics 78
  Copycats 0, Gentlefolk 0

  Closest match with an entered brood: Copycats 0, Gentlefolk 0.

  """

test "films the match that's asked for, in place of a draw in which nobody moves" with scenarios {
  printed = standings_with_copycats + "Filmed: Copycats 78, Bluffers 92.\n"
  copycats = "brood Copycats: go when they go\nsend all if heard > 11\n"
  expect_printed("--seed 1 --broods broods.txt --film Copycats,Bluffers", copycats, printed)
}

test "the filmed broods are spelled as in the standings" with scenarios {
  printed = standings_for_17 + "Filmed: Hotheads 81, Stragglers 90.\n"
  expect_printed("-f hotheads,STRAGGLERS", "", printed)
}

test "a built-in brood can be named first, against an entered one or not" with scenarios {
  (names, score) = each(
    ("Echoes, Lurkers", "Echoes 78, Lurkers 92"),
    ("Echoes,Bluffers", "Echoes 78, Bluffers 92"),
    ("Skeptics,Lurkers", "Skeptics 83, Lurkers 87"),
  )

  printed = "{standings_with_lurkers}Filmed: {score}.\n"
  expect_printed("--seed 6 --broods broods.txt --film '{names}'", lurkers, printed)
}

test "naming the closest match gives the usual film, and still adds its line" with scenarios {
  with_tool(() => {
    stdout = standings_for_17 + "Filmed: Scouts 81, Stragglers 90.\n"
    expect run_command("--film Scouts,Stragglers") == CommandResult { stdout }
    expect read_file("standoff.svg") == film.make(tournament.play(17).feature())
  })
}

test "refuses a bad --film, prints no standings and leaves an earlier film alone" with scenarios {
  not_two = "needs two names with a comma between them, but got"
  (value, why) = each(
    ("Lurkers,Scouts", "names a brood that isn't playing: Lurkers"),
    ("Lurkers,Larks", "names broods that aren't playing: Lurkers and Larks"),
    ("Scouts,scouts", "names the Scouts twice, and a brood never plays itself"),
    ("Scouts", "{not_two} Scouts"),
    ("Scouts,Echoes,Bluffers", "{not_two} \"Scouts,Echoes,Bluffers\""),
    ("''", "{not_two} \"\""),
  )

  with_tool(() => {
    write_file(
      "standoff.svg",
      each("<svg>an earlier film</svg>", "something that it may not replace"),
    )
    expect_refused("{each("--film", "-f")} {value}", "--film {why}")
  })
}

test "the help gives --film" with scenarios {
  with_tool(() => {
    expect run_command("--help").stdout.contains("-f, --film FIRST,SECOND")
  })
}

fn not_svg(name: Str) -> Text {
  "the film would replace {name}, which doesn't begin with <svg (see --out)"
}

fn unreadable(name: Str) -> Text {
  "the film would replace a file that can't be read: \"{name}\": access is denied (see --out)"
}

test "-o typed for -b doesn't cost the file of broods" with scenarios {
  with_tool(() => {
    write_file("broods.txt", lurkers)
    expect_refused("--seed 6 -o broods.txt", not_svg("broods.txt"))
    expect run_command("--seed 6 -b broods.txt") == CommandResult { stdout: standings_with_lurkers }
  })
}

// The ways for the film to reach a file. `given` is the name that leads to it.
table Route       | arguments: Str     | given: Str     | file: Str {
  by_default      | ""                 | "standoff.svg" | "standoff.svg"
  named           | "-o kept.txt"      | "kept.txt"     | "kept.txt"
  linked          | "--out near"       | "near"         | "kept.txt"
  linked_twice    | "--out far"        | "far"          | "kept.txt"
  default_is_link | "-f Scouts,Echoes" | "standoff.svg" | "kept.txt"
}

fn lay_out(route: Route, contents: [u8], is_readable: Bool) {
  write_file(route.file, contents)
  main_host().edit_disk(disk => {
    with Fs, Disk, FileInfo, FileControl = edit disk {
      file_details.make_symlink("kept.txt", "near")
      file_details.make_symlink("near", "far")
      if route is :default_is_link { file_details.make_symlink("kept.txt", "standoff.svg") }
      if not is_readable { file_details.chmod("./{route.file}", 0o200) }
    }
  })
}

fn expect_only_replaced_if_allowed(route: Route, contents: [u8], is_readable: Bool) {
  with_tool(() => {
    lay_out(route, contents, is_readable)
    if not is_readable {
      expect_refused(route.arguments, unreadable(route.given))
    } else if contents.is_empty() or contents.starts_with("<svg") {
      run = run_command(route.arguments)
      expect run.exit_code == 0 and run.stderr == ""
      expect read_file(route.file)?.contains("Still nobody moved.") == true
    } else {
      expect_refused(route.arguments, not_svg(route.given))
    }
  })
}

test "the film only replaces a file that can be read, and is empty or begins with <svg"
    with scenarios {
  contents =
    each("", "<svg", "<svg/>\n", "<", "<sv", "<SVG", "\n<svg", "\u{feff}<svg", "<?xml?><svg")
  expect_only_replaced_if_allowed(each(Route.all), contents, each(true, false))
}

type Overlap = Int where 0 <= it <= 4

test "that goes for any bytes, however much of <svg comes first" (
  route: Route,
  overlap: Overlap,
  rest: List<u8>,
) with scenarios {
  expect_only_replaced_if_allowed(route, concat(["<svg"[..overlap], rest]), true)
}

test "a file isn't taken for missing or empty because the disk failed" with scenarios {
  with_tool(() => {
    route = each(Route.named, :linked)
    lay_out(route, lurkers, true)
    failing_call = each(0..20)
    main_host().edit_disk(disk => { disk.failing_calls = [failing_call] })
    expect run_command(route.arguments).exit_code is 1 | 2
    expect all_files().get("kept.txt") == lurkers.bytes
  })
}

test "a second -b doesn't drop the first file's broods, or let the film replace them"
    with scenarios {
  with_tool(() => {
    write_file("a.txt", "brood Larks: up early\nsend all\n")
    write_file("b.txt", "brood Owls: up late\nsend all if turn = 12\n")
    arguments = each("--broods a.txt --broods b.txt", "-b a.txt -b b.txt --out a.txt")
    expect_refused(arguments, "--broods was given twice (see --help)")
  })
}

test "refuses any option that's given twice, in any forms, even with the same value"
    with scenarios {
  (short, long, value) = each(
    ("-s", "--seed", "6"),
    ("-b", "--broods", "broods.txt"),
    ("-f", "--film", "Scouts,Echoes"),
    ("-o", "--out", "film.svg"),
  )

  forms = ["{short} {value}", "{short}{value}", "{long} {value}", "{long}={value}"]
  with_tool(() => {
    write_file("broods.txt", lurkers)
    expect_refused("{each(forms)} {each(forms)}", "{long} was given twice (see --help)")
  })
}

test "the film doesn't state that the Gentlefolk wait, on a night when they go first"
    with scenarios {
  stdout = """
    28 matches. The birds had room for 22 cicadas in each, but nobody was told.

    Brood       Points  Won  Drawn  Lost  Safe  Eaten  Buried  Their rule
    Bluffers       669    6      0     1   235     45       0  feint, and wait for somebody to believe it
    Skeptics       652    4      0     3   212     68       0  hear a rush, and send someone to check
    Stragglers     642    7      0     0   251     29       0  hold until the last minute
    Echoes         610    3      0     4   165    115       0  rush when the other side rushes
    Scouts         559    3      0     4   214     66       0  send up a few, and follow if any live
    Hotheads       546    0      0     7   126    154       0  all go early, whatever they hear
    Commuters      452    2      0     5   163    117       0  leave in even batches until dawn
    Gentlefolk     354    3      0     4   138     22     120  wait until the others have all gone

    Closest match: Bluffers 86, Skeptics 84.
    Filmed: Bluffers 92, Gentlefolk 78.

    """

  with_tool(() => {
    write_file("old.svg", "<svg xmlns=\"http://www.w3.org/2000/svg\"></svg>\n")
    expect run_command("--seed 6 --film Bluffers,Gentlefolk --out old.svg")
      == CommandResult { stdout }
    screen = Projector(read_file("old.svg") else panic("no film"))
    expect screen.texts_of("card-1").last_items(2)
      == ["The Gentlefolk, in top hats, say:", "“wait until the others have all gone”"]
  })
}

test "a rule isn't lost in a comment that ends with a carriage return" with scenarios {
  copycats = "brood Copycats: go when they go\n# follow a rush\rsend all if heard > 11\r"
  expect_printed("--seed 1 --broods broods.txt", copycats, standings_with_copycats)
}

test "a bad line's number counts each kind of line end once" with scenarios {
  broods = "# mine\rbrood Larks: up early\r\n\rsend 3 if turn = 3\nsend 41\r"
  why = "line 5: send and feint need a number from 1 to 40, or all"
  expect_not_entered("--broods broods.txt", broods, why)
}

test "no footsteps are shown over the Scouts' burrow at 5:30, when they've all left"
    with scenarios {
  with_tool(() => {
    write_file("standoff.svg", "")
    expect run_command("") == CommandResult { stdout: standings_for_17 }
    screen = Projector(read_file("standoff.svg") else panic("no film"))
    expect screen.texts_of("left-hears-11") == []
  })
}
