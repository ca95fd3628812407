// The command with --film.
import server/scenarios { CommandResult, read_file, run_command, write_file }
import ./film
import ./film_choice
import ./main { expect_printed, expect_refused, standings_for_17, with_tool }
import ./main_broods { lurkers, standings_with_copycats, standings_with_lurkers }
import ./projector { Projector }
import ./tournament

test "films the match that's asked for, in place of a draw in which nobody moves" with scenarios {
  printed = standings_with_copycats + "Filmed: Copycats 78, Bluffers 92.\n"
  copycats = "brood Copycats: go when they go\nsend all if heard > 11\n"
  expect_printed("--seed 1 --broods broods.txt --film Copycats,Bluffers", copycats, printed)
}

test "the filmed broods are spelled as in the standings" with scenarios {
  printed = standings_for_17 + "Filmed: Hotheads 81, Stragglers 90.\n"
  expect_printed("-f hotheads,STRAGGLERS", "", printed)
}

test "a built-in brood can be named first, against an entered one or not" with scenarios {
  (names, score) = each(
    ("Echoes, Lurkers", "Echoes 78, Lurkers 92"),
    ("Echoes,Bluffers", "Echoes 78, Bluffers 92"),
    ("Skeptics,Lurkers", "Skeptics 83, Lurkers 87"),
  )

  printed = "{standings_with_lurkers}Filmed: {score}.\n"
  expect_printed("--seed 6 --broods broods.txt --film '{names}'", lurkers, printed)
}

test "of two entered broods, the later in the file can be named first" with scenarios {
  printed = """
    45 matches. The birds had room for 21 cicadas in each, but nobody was told.

    Brood       Points  Won  Drawn  Lost  Safe  Eaten  Buried  Their rule
    Bluffers       854    8      0     1   334     26       0  feint, and wait for somebody to believe it
    Echoes         842    6      0     3   293     67       0  rush when the other side rushes
    Stragglers     837    9      0     0   339     21       0  hold until the last minute
    Skeptics       812    5      0     4   257    103       0  hear a rush, and send someone to check
    Hotheads       747    2      0     7   213    147       0  all go early, whatever they hear
    Owls           738    1      0     8   192    168       0  go second
    Larks          729    0      0     9   171    189       0  up early
    Scouts         669    5      0     4   269     91       0  send up a few, and follow if any live
    Commuters      666    4      0     5   248    112       0  leave in even batches until dawn
    Gentlefolk     531    5      0     4   219     21     120  wait until the others have all gone

    Larks 81, Scouts 90
    Larks 81, Echoes 90
    Larks 81, Bluffers 90
    Larks 81, Stragglers 90
    Larks 81, Hotheads 90
    Larks 81, Commuters 90
    Larks 81, Skeptics 90
    Larks 81, Gentlefolk 90
    Larks 81, Owls 90
    Owls 81, Scouts 90
    Owls 81, Echoes 90
    Owls 81, Bluffers 90
    Owls 81, Stragglers 90
    Owls 81, Hotheads 90
    Owls 81, Commuters 90
    Owls 81, Skeptics 90
    Owls 81, Gentlefolk 90

    Closest match with an entered brood: Larks 81, Commuters 90.
    Filmed: Owls 90, Larks 81.

    """

  broods = "brood Larks: up early\nsend all\nbrood Owls: go second\nsend all if turn = 4\n"
  expect_printed("-s 0 -b broods.txt -f owls,larks", broods, printed)
}

test "naming the closest match gives the usual film, and still adds its line" with scenarios {
  with_tool(() => {
    stdout = standings_for_17 + "Filmed: Scouts 81, Stragglers 90.\n"
    expect run_command("--film Scouts,Stragglers") == CommandResult { stdout }
    expect read_file("standoff.svg") == film.make(film_choice.feature(tournament.play(17)))
  })
}

test "the film doesn't state that the Gentlefolk wait, on a night when they go first"
    with scenarios {
  stdout = """
    28 matches. The birds had room for 22 cicadas in each, but nobody was told.

    Brood       Points  Won  Drawn  Lost  Safe  Eaten  Buried  Their rule
    Bluffers       669    6      0     1   235     45       0  feint, and wait for somebody to believe it
    Skeptics       652    4      0     3   212     68       0  hear a rush, and send someone to check
    Stragglers     642    7      0     0   251     29       0  hold until the last minute
    Echoes         610    3      0     4   165    115       0  rush when the other side rushes
    Scouts         559    3      0     4   214     66       0  send up a few, and follow if any live
    Hotheads       546    0      0     7   126    154       0  all go early, whatever they hear
    Commuters      452    2      0     5   163    117       0  leave in even batches until dawn
    Gentlefolk     354    3      0     4   138     22     120  wait until the others have all gone

    Closest match: Bluffers 86, Skeptics 84.
    Filmed: Bluffers 92, Gentlefolk 78.

    """

  with_tool(() => {
    write_file("old.svg", "<svg xmlns=\"http://www.w3.org/2000/svg\"></svg>\n")
    expect run_command("--seed 6 --film Bluffers,Gentlefolk --out old.svg")
      == CommandResult { stdout }
    screen = Projector(read_file("old.svg") else panic("no film"))
    expect screen.texts_of("card-1").last_items(2)
      == ["The Gentlefolk, in top hats, say:", "“wait until the others have all gone”"]
  })
}

test "refuses a bad --film, prints no standings and leaves an earlier film alone" with scenarios {
  not_two = "needs two names with a comma between them, but got"
  (value, why) = each(
    ("Lurkers,Scouts", "names a brood that isn't playing: Lurkers"),
    ("Lurkers,Larks", "names broods that aren't playing: Lurkers and Larks"),
    ("Scouts,scouts", "names the Scouts twice, and a brood never plays itself"),
    ("Scouts", "{not_two} Scouts"),
    ("Scouts,Echoes,Bluffers", "{not_two} \"Scouts,Echoes,Bluffers\""),
    ("''", "{not_two} \"\""),
  )

  with_tool(() => {
    write_file(
      "standoff.svg",
      each("<svg>an earlier film</svg>", "something that it may not replace"),
    )
    expect_refused("{each("--film", "-f")} {value}", "--film {why}")
  })
}

test "the help gives --film" with scenarios {
  with_tool(() => {
    expect run_command("--help").stdout.contains("-f, --film FIRST,SECOND")
  })
}
