// These tests run the real main on a simulated machine. This file has the helpers that they share,
// and what the command does by default. main_broods.tests, main_film.tests and main_out.tests each
// have one option.
import server/scenarios { CommandResult, main_host, read_file, run_command, write_file }
import ./projector { Projector }
import ./standings { Standing }

pub fn with_tool(scene: fn()) { scenarios.run(main, autostart: false, scene) }

pub fn all_files() -> Map<Text, List<u8>> { main_host().edit_disk(disk => disk.files) }

// The command gives just this message, prints no standings, and makes or changes no file.
pub fn expect_stopped(arguments: Str, exit_code: Int, why: Str) {
  before = all_files()
  expect run_command(arguments) == CommandResult { exit_code, stderr: "after-you: {why}\n" }
  expect all_files() == before
}

pub fn expect_refused(arguments: Str, why: Str) { expect_stopped(arguments, 2, why) }

pub fn expect_printed(arguments: Str, broods: Str, stdout: Str) {
  with_tool(() => {
    write_file("broods.txt", broods)
    expect run_command(arguments) == CommandResult { stdout }

    // The film is of the match that's named last.
    score = stdout.cut_last(':').1?.trim().trim_suffix(".") else panic("no match is named")
    expect read_file("standoff.svg")?.contains(": {score}</title>") == true
  })
}

pub const standings_for_17 = """
  28 matches. The birds had room for 21 cicadas in each, but nobody was told.

  Brood       Points  Won  Drawn  Lost  Safe  Eaten  Buried  Their rule
  Bluffers       678    5      0     2   218     62       0  feint, and wait for somebody to believe it
  Echoes         641    4      0     3   207     73       0  rush when the other side rushes
  Skeptics       628    3      0     4   224     56       0  hear a rush, and send someone to check
  Stragglers     626    7      0     0   259     21       0  hold until the last minute
  Hotheads       582    1      0     6   139    141       0  all go early, whatever they hear
  Scouts         536    2      0     5   174    106       0  send up a few, and follow if any live
  Commuters      467    1      0     6   151    129       0  leave in even batches until dawn
  Gentlefolk     450    5      0     2   200      0      80  wait until the others have all gone

  Closest match: Scouts 81, Stragglers 90.

  """

test "prints the standings, which the seed decides" with scenarios {
  with_tool(() => {
    expect run_command("") == CommandResult { stdout: standings_for_17 }
    expect run_command("--seed 17") == CommandResult { stdout: standings_for_17 }
    expect run_command("--seed 2").stdout.contains("Closest match: Stragglers 85, Commuters 91.")
  })
}

test "a seed can be negative" with scenarios {
  printed = """
    28 matches. The birds had room for 17 cicadas in each, but nobody was told.

    Brood       Points  Won  Drawn  Lost  Safe  Eaten  Buried  Their rule
    Hotheads       651    7      0     0   161    119       0  all go early, whatever they hear
    Echoes         644    5      0     2   212     68       0  rush when the other side rushes
    Skeptics       637    4      0     3   212     68       0  hear a rush, and send someone to check
    Bluffers       637    3      0     4   245     35       0  feint, and wait for somebody to believe it
    Scouts         634    5      0     2   178    102       0  send up a few, and follow if any live
    Stragglers     595    2      0     5   263     17       0  hold until the last minute
    Commuters      528    2      0     5   213     67       0  leave in even batches until dawn
    Gentlefolk     410    0      0     7   200      0      80  wait until the others have all gone

    Closest match: Scouts 87, Commuters 88.

    """

  expect_printed("--seed=-21", "", printed)
}

test "a seed can be zero" with scenarios {
  printed = """
    28 matches. The birds had room for 21 cicadas in each, but nobody was told.

    Brood       Points  Won  Drawn  Lost  Safe  Eaten  Buried  Their rule
    Bluffers       674    6      0     1   254     26       0  feint, and wait for somebody to believe it
    Echoes         662    4      0     3   213     67       0  rush when the other side rushes
    Stragglers     657    7      0     0   259     21       0  hold until the last minute
    Skeptics       632    3      0     4   177    103       0  hear a rush, and send someone to check
    Hotheads       567    0      0     7   133    147       0  all go early, whatever they hear
    Scouts         489    3      0     4   189     91       0  send up a few, and follow if any live
    Commuters      486    2      0     5   168    112       0  leave in even batches until dawn
    Gentlefolk     351    3      0     4   139     21     120  wait until the others have all gone

    Closest match: Hotheads 81, Commuters 90.

    """

  expect_printed("-s 0", "", printed)
}

test "saves the closest match as a film" with scenarios {
  with_tool(() => {
    expect run_command("").exit_code == 0
    expect run_command("--seed 2 --out other.svg").exit_code == 0
    expect read_file("standoff.svg")?.contains("Scouts 81, Stragglers 90</title>") == true
    expect read_file("other.svg")?.contains("Stragglers 85, Commuters 91</title>") == true
  })
}

// A row of the standings, as its words.
fn printed_row(row: Standing) -> Text {
  results = "{row.points} {row.won} {row.drawn} {row.lost}"
  "{row.player.title()} {results} {row.safe} {row.eaten} {row.buried} {row.player.motto()}"
}

test "what's printed and saved is that seed's tournament, whatever the seed" (seed: Int)
    with scenarios {
  night = tournament.play(seed)
  closest = film_choice.closest(night.matches)
  (left, right) = (closest.players.left, closest.players.right)
  points = closest.at_dawn.points
  with_tool(() => {
    run = run_command("--seed={seed}")
    expect run.exit_code == 0 and run.stderr == ""
    expect read_file("standoff.svg") == film.make(closest)

    lines = run.stdout.lines().map(line => line.words().list().join(" "))
    expect lines.size == 13 and lines[0].contains(" room for {night.appetite} cicadas ")
    expect lines[3..11] == standings.rank(night.players, night.matches).map(row => printed_row(row))
    expect lines[12]
      == "Closest match: {left.title()} {points.left}, {right.title()} {points.right}."
  })
}

test "no footsteps are shown over the Scouts' burrow at 5:30, when they've all left"
    with scenarios {
  with_tool(() => {
    write_file("standoff.svg", "")
    expect run_command("") == CommandResult { stdout: standings_for_17 }
    screen = Projector(read_file("standoff.svg") else panic("no film"))
    expect screen.texts_of("left-hears-11") == []
  })
}

test "refuses a seed that isn't a number" with scenarios {
  with_tool(() => expect_refused("--seed x", "--seed has to be an integer (see --help)"))
}

test "refuses an option that it doesn't have" with scenarios {
  with_tool(() => expect_refused("--nope", "unknown option --nope (see --help)"))
}

test "refuses any option that's given twice, in any forms, even with the same value"
    with scenarios {
  (short, long, value) = each(
    ("-s", "--seed", "6"),
    ("-b", "--broods", "broods.txt"),
    ("-f", "--film", "Scouts,Echoes"),
    ("-o", "--out", "film.svg"),
  )

  forms = ["{short} {value}", "{short}{value}", "{long} {value}", "{long}={value}"]
  with_tool(() => {
    write_file("broods.txt", "brood Larks: up early\nsend all\n")
    expect_refused("{each(forms)} {each(forms)}", "{long} was given twice (see --help)")
  })
}
