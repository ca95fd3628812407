// The command with --broods.
import server/scenarios { write_file }
import ./main { expect_printed, expect_refused, with_tool }

pub const lurkers = """
  # Blank lines, and lines like this one, are skipped.
  brood Lurkers: let the others feed the birds
    send all if safe > 0
    send 2 if heard > 11 and buried = 40
    feint 20 if turn = 3
    send all if turn = 6

  """

pub const standings_with_lurkers = """
  36 matches. The birds had room for 22 cicadas in each, but nobody was told.

  Brood       Points  Won  Drawn  Lost  Safe  Eaten  Buried  Their rule
  Bluffers       747    6      0     2   253     67       0  feint, and wait for somebody to believe it
  Skeptics       735    4      0     4   249     71       0  hear a rush, and send someone to check
  Stragglers     734    8      0     0   291     29       0  hold until the last minute
  Echoes         688    3      0     5   183    137       0  rush when the other side rushes
  Lurkers        661    3      0     5   191    129       0  let the others feed the birds
  Scouts         651    4      0     4   254     66       0  send up a few, and follow if any live
  Hotheads       638    1      0     7   166    154       0  all go early, whatever they hear
  Commuters      544    3      0     5   203    117       0  leave in even batches until dawn
  Gentlefolk     446    4      0     4   178     22     120  wait until the others have all gone

  Lurkers 78, Scouts 92
  Lurkers 92, Echoes 78
  Lurkers 92, Bluffers 78
  Lurkers 78, Stragglers 92
  Lurkers 78, Hotheads 92
  Lurkers 78, Commuters 92
  Lurkers 87, Skeptics 83
  Lurkers 78, Gentlefolk 92

  Closest match with an entered brood: Lurkers 87, Skeptics 83.

  """

test "enters a brood beside the built-in ones" with scenarios {
  expect_printed("--seed 6 --broods broods.txt", lurkers, standings_with_lurkers)
}

test "enters several, which may tie and may never move" with scenarios {
  others = """

    brood Larks: up before anybody
    send all

    brood Sleepers: five more years

    brood Dozers: what they said
    wait
    send all

    """

  printed = """
    66 matches. The birds had room for 22 cicadas in each, but nobody was told.

    Brood       Points  Won  Drawn  Lost  Safe  Eaten  Buried  Their rule
    Bluffers       995    9      0     2   329    111       0  feint, and wait for somebody to believe it
    Skeptics       983    7      0     4   325    115       0  hear a rush, and send someone to check
    Stragglers     982   11      0     0   367     73       0  hold until the last minute
    Echoes         936    6      0     5   259    181       0  rush when the other side rushes
    Lurkers        909    6      0     5   267    173       0  let the others feed the birds
    Scouts         899    7      0     4   330    110       0  send up a few, and follow if any live
    Hotheads       886    4      0     7   242    198       0  all go early, whatever they hear
    Larks          858    2      0     9   198    242       0  up before anybody
    Commuters      792    6      0     5   279    161       0  leave in even batches until dawn
    Gentlefolk     538    5      2     4   218     22     200  wait until the others have all gone
    Sleepers         0    0      2     9     0      0     440  five more years
    Dozers           0    0      2     9     0      0     440  what they said

    Lurkers 78, Scouts 92
    Lurkers 92, Echoes 78
    Lurkers 92, Bluffers 78
    Lurkers 78, Stragglers 92
    Lurkers 78, Hotheads 92
    Lurkers 78, Commuters 92
    Lurkers 87, Skeptics 83
    Lurkers 78, Gentlefolk 92
    Lurkers 92, Larks 78
    Lurkers 78, Sleepers 0
    Lurkers 78, Dozers 0
    Larks 78, Scouts 92
    Larks 78, Echoes 92
    Larks 78, Bluffers 92
    Larks 78, Stragglers 92
    Larks 78, Hotheads 92
    Larks 78, Commuters 92
    Larks 78, Skeptics 92
    Larks 78, Gentlefolk 92
    Larks 78, Sleepers 0
    Larks 78, Dozers 0
    Sleepers 0, Scouts 78
    Sleepers 0, Echoes 78
    Sleepers 0, Bluffers 78
    Sleepers 0, Stragglers 78
    Sleepers 0, Hotheads 78
    Sleepers 0, Commuters 78
    Sleepers 0, Skeptics 78
    Sleepers 0, Gentlefolk 0
    Sleepers 0, Dozers 0
    Dozers 0, Scouts 78
    Dozers 0, Echoes 78
    Dozers 0, Bluffers 78
    Dozers 0, Stragglers 78
    Dozers 0, Hotheads 78
    Dozers 0, Commuters 78
    Dozers 0, Skeptics 78
    Dozers 0, Gentlefolk 0

    Closest match with an entered brood: Sleepers 0, Gentlefolk 0.

    """

  expect_printed("--seed 6 -b broods.txt", lurkers + others, printed)
}

test "enters a brood with the longest name, from an untidy Windows file" with scenarios {
  lines = [
    "brood Statisticals:   count <everything> & then: go  ",
    "",
    "  wait if turn = 5",
    "  send   40 if eaten > 0 and turn > 3",
    "  send 30 if total > 39",
    "  feint all if turn < 5 and heard = 0",
    "  send 1 if turn = 6",
    "",
  ]

  printed = """
    36 matches. The birds had room for 20 cicadas in each, but nobody was told.

    Brood         Points  Won  Drawn  Lost  Safe  Eaten  Buried  Their rule
    Bluffers         768    6      0     2   253     67       0  feint, and wait for somebody to believe it
    Echoes           740    3      0     5   222     98       0  rush when the other side rushes
    Stragglers       737    8      0     0   298     22       0  hold until the last minute
    Statisticals     712    5      0     3   248     72       0  count <everything> & then: go
    Skeptics         704    4      0     4   246     74       0  hear a rush, and send someone to check
    Hotheads         672    0      0     8   160    160       0  all go early, whatever they hear
    Scouts           605    4      0     4   243     77       0  send up a few, and follow if any live
    Commuters        558    3      0     5   210    110       0  leave in even batches until dawn
    Gentlefolk       432    3      0     5   160     40     120  wait until the others have all gone

    Statisticals 84, Scouts 88
    Statisticals 88, Echoes 84
    Statisticals 88, Bluffers 84
    Statisticals 84, Stragglers 88
    Statisticals 88, Hotheads 84
    Statisticals 84, Commuters 88
    Statisticals 108, Skeptics 64
    Statisticals 88, Gentlefolk 84

    Closest match with an entered brood: Statisticals 84, Commuters 88.

    """

  expect_printed("--seed 81 --broods broods.txt", lines.join("\r\n"), printed)
}

test "enters a brood from a file with a byte-order mark, tabs and no last line end" with scenarios {
  lines = [
    "\u{feff}brood\tMoles :  dig   in # and stay",
    "\tsend\t3 if turn=3",
    "\tfeint 30 if turn>3 and turn<6",
    "\tsend all if turn=7",
  ]

  printed = """
    36 matches. The birds had room for 20 cicadas in each, but nobody was told.

    Brood       Points  Won  Drawn  Lost  Safe  Eaten  Buried  Their rule
    Bluffers       777    7      0     1   256     64       0  feint, and wait for somebody to believe it
    Echoes         749    4      0     4   225     95       0  rush when the other side rushes
    Stragglers     737    8      0     0   298     22       0  hold until the last minute
    Skeptics       704    4      0     4   246     74       0  hear a rush, and send someone to check
    Hotheads       681    1      0     7   163    157       0  all go early, whatever they hear
    Moles          676    1      0     7   236     84       0  dig in # and stay
    Scouts         605    4      0     4   243     77       0  send up a few, and follow if any live
    Commuters      558    3      0     5   210    110       0  leave in even batches until dawn
    Gentlefolk     441    4      0     4   163     37     120  wait until the others have all gone

    Moles 84, Scouts 88
    Moles 79, Echoes 93
    Moles 79, Bluffers 93
    Moles 84, Stragglers 88
    Moles 79, Hotheads 93
    Moles 84, Commuters 88
    Moles 108, Skeptics 64
    Moles 79, Gentlefolk 93

    Closest match with an entered brood: Moles 84, Commuters 88.

    """

  expect_printed("-s 81 -b broods.txt", lines.join("\n"), printed)
}

pub const standings_with_copycats = """
  36 matches. The birds had room for 22 cicadas in each, but nobody was told.

  Brood       Points  Won  Drawn  Lost  Safe  Eaten  Buried  Their rule
  Bluffers       775    7      0     1   296     24       0  feint, and wait for somebody to believe it
  Skeptics       745    4      0     4   229     91       0  hear a rush, and send someone to check
  Stragglers     735    8      0     0   276     44       0  hold until the last minute
  Echoes         728    3      0     5   202    118       0  rush when the other side rushes
  Hotheads       679    2      0     6   166    154       0  all go early, whatever they hear
  Scouts         528    3      0     5   189    131       0  send up a few, and follow if any live
  Commuters      500    2      0     6   156    164       0  leave in even batches until dawn
  Gentlefolk     354    3      1     4   138     22     160  wait until the others have all gone
  Copycats       354    3      1     4   138     22     160  go when they go

  Copycats 0, Scouts 78
  Copycats 92, Echoes 78
  Copycats 78, Bluffers 92
  Copycats 0, Stragglers 78
  Copycats 92, Hotheads 78
  Copycats 0, Commuters 78
  Copycats 92, Skeptics 78
  Copycats 0, Gentlefolk 0

  Closest match with an entered brood: Copycats 0, Gentlefolk 0.

  """

test "a rule isn't lost in a comment that ends with a carriage return" with scenarios {
  copycats = "brood Copycats: go when they go\n# follow a rush\rsend all if heard > 11\r"
  expect_printed("--seed 1 --broods broods.txt", copycats, standings_with_copycats)
}

// The message is the same whether or not the film could have replaced what's in standoff.svg.
fn expect_not_entered(arguments: Str, broods: Str, why: Str) {
  with_tool(() => {
    write_file("broods.txt", broods)
    write_file("standoff.svg", each("<svg>an earlier film</svg>", broods))
    expect_refused(arguments, "the broods weren't entered: {why}")
  })
}

test "refuses a bad line, and says which it is and what's wrong" with scenarios {
  (broods, why) = each(
    (
      "# The birds keep their secret.\nbrood Peekers: know too much\n\nsend all if appetite < 20\n",
      "line 4: a test's word has to be turn, heard, total, buried, eaten or safe",
    ),
    (
      "brood Larks: up before anybody\nsend all\nbrood SCOUTS: the real ones\nsend 3\n",
      "line 3: another brood has that name, ignoring case",
    ),
    (
      "brood Crowds: more than there are\nsend 41 if turn = 3\n",
      "line 2: send and feint need a number from 1 to 40, or all",
    ),
  )

  expect_not_entered("--broods broods.txt", broods, why)
}

test "a bad line's number counts each kind of line end once" with scenarios {
  broods = "# mine\rbrood Larks: up early\r\n\rsend 3 if turn = 3\nsend 41\r"
  why = "line 5: send and feint need a number from 1 to 40, or all"
  expect_not_entered("--broods broods.txt", broods, why)
}

test "refuses a ninth brood" with scenarios {
  nine = "ABCDEFGHI".char_list().map(name => "brood {name}: go\nsend all\n").join("")
  expect_not_entered("-b broods.txt", nine, "line 17: at most 8 broods can be entered")
}

test "a bad line is all that's reported, even if --film and --out are bad too" with scenarios {
  with_tool(() => {
    write_file("broods.txt", "send all\nbrood Larks: up early\n")
    write_file("notes.txt", "mine\n")
    why = "line 1: a rule has to come after a brood's name and motto"
    expect_refused("-b broods.txt -f Nobody -o notes.txt", "the broods weren't entered: {why}")
  })
}

test "refuses a file that's missing or has no brood" with scenarios {
  (file, why) = each(
    ("other.txt", "\"other.txt\": no such file or folder"),
    ("broods.txt", "the file has no brood in it"),
  )

  expect_not_entered("--broods {file}", "# Nobody yet.\n", why)
}

test "refuses a file that's also where the film would go" with scenarios {
  arguments = each("--broods broods.txt --out ./broods.txt", "-b standoff.svg")
  expect_not_entered(arguments, lurkers, "their file is also where the film would go (see --out)")
}

test "a second -b doesn't drop the first file's broods, or let the film replace them"
    with scenarios {
  with_tool(() => {
    write_file("a.txt", "brood Larks: up early\nsend all\n")
    write_file("b.txt", "brood Owls: up late\nsend all if turn = 12\n")
    arguments = each("--broods a.txt --broods b.txt", "-b a.txt -b b.txt --out a.txt")
    expect_refused(arguments, "--broods was given twice (see --help)")
  })
}
