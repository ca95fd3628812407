import ./entrant { Rules }

test "reads broods and their rules, in order" {
  file = """
    # Blank lines, and lines like this one, are skipped.
    brood Lurkers: let the others feed the birds
      send 2 if heard > 11 and buried = 40
      # So is this one.
      feint all if turn<5

    brood Sleepers: five more years
    brood if: # isn't a comment here: "après vous"
    wait
    """

  heard = Test { word: :heard, comparison: :greater, number: 11 }
  buried = Test { word: :buried, comparison: :equal, number: 40 }
  turn = Test { word: :turn, comparison: :less, number: 5 }
  expect parse(file) == [
    Entrant {
      name: "Lurkers",
      motto: "let the others feed the birds",
      rules: [
        Rule { action: :send(2), tests: [heard, buried] },
        Rule { action: :feint(40), tests: [turn] },
      ],
    },
    Entrant { name: "Sleepers", motto: "five more years" },
    Entrant {
      name: "if",
      motto: "# isn't a comment here: \"après vous\"",
      rules: [Rule { action: :wait }],
    },
  ]
}

test "extra spaces, Windows line ends and a byte-order mark don't matter" {
  untidy = "\u{feff}  brood   Larks :  up   early \r\n \t \r\n\tsend  all   if safe  >  0 \r\n"
  expect parse(untidy) == parse("brood Larks: up early\nsend all if safe > 0")
}

fn written(rule: Rule) -> Text {
  tests = rule.tests.map(it => "{it.word} {["<", "=", ">"][Int(it.comparison)]} {it.number}")
  move: Text = match rule.action {
    :wait => "wait"
    :feint(amount) => "feint {amount}"
    :send(amount) => "send {amount}"
  }

  if tests.is_empty() { move } else { "{move} if {tests.join(" and ")}" }
}

test "any rules that are written out read back the same" (rules: Rules) {
  file = "brood Larks: up early\n" + rules.map(rule => written(rule)).join("\n")
  expect parse(file) == [Entrant { name: "Larks", motto: "up early", rules }]
}

table LineEnd | text: Str {
  lf          | "\n"
  cr          | "\r"
  cr_lf       | "\r\n"
}

type Line = blank | comment | rule(Amount) | bad

// There's room for them all to be rules.
type Lines = List<(LineEnd, Line)> where it.size <= 20

test "however the lines end, each rule is entered, or else the first bad line is given by number" (
  lines: Lines,
  last_end: LineEnd?,
) {
  var file = "brood Larks: up early", rules = List<Rule>()
  for (end, line) in lines {
    // A CR and then a LF would be one line end, so a blank line between them needs a space in it.
    if end is :lf and file.ends_with("\r") { file.add(" ") }

    file.add(end.text)
    match line {
      :blank => {}
      :comment => file.add("# send 1")
      :bad => file.add("send 41")
      :rule(amount) => {
        file.add("send {amount}")
        rules.push(Rule { action: :send(amount) })
      }
    }
  }

  file.add(last_end?.text else "")
  if lines.find_where(((_, line)) => line is :bad) is some(at) {
    expect parse(file) fails Refusal.bad_line(at + 2, :bad_amount)
  } else {
    expect parse(file) == [Entrant { name: "Larks", motto: "up early", rules }]
  }
}

fn expect_refused(problem: Problem, lines: List<Text>) {
  for line in lines {
    file = "# A comment counts as a line.\r\nbrood Larks: up early\n\n{line}\nnonsense"
    expect parse(file) fails Refusal.bad_line(4, problem)
  }
}

test "says what's wrong with a heading, and on which line" {
  expect_refused(:no_colon, ["brood", "brood Owls", "brood Owls stay up"])
  expect_refused(:bad_name, ["brood : x", "brood Night Owls: x", "brood B2: x", "brood Zoë: x"])
  expect_refused(:name_taken, ["brood LARKS: x", "brood scouts: x", "brood Gentlefolk: x"])
  expect_refused(:bad_motto, ["brood Owls:", "brood Owls:   \r"])
  for char in ["\t", "\u{0}", "\u{1b}", "\u{7f}", "\u{85}", "\u{202e}", "\u{ffff}"] {
    expect_refused(:bad_motto, ["brood Owls: a{char}b"])
  }

  expect parse("brood Owls: a\rb") fails Refusal.bad_line(2, :unknown_start)
}

test "says what's wrong with a rule, and on which line" {
  expect_refused(:unknown_start, ["run", "Send 3", "send3", "if turn = 3", "broodOwls: x", "<"])
  expect_refused(:bad_amount, ["send", "send 0", "send 41", "feint -1", "feint +1", "send if"])
  expect_refused(:no_if, ["wait 3", "send 3 4", "send all # go", "send 1 and turn = 3"])
  expect_refused(:bad_test, ["wait if", "wait if turn", "wait if turn >= 3", "wait if turn is 3"])
  expect_refused(:bad_test, ["wait if turn = 3 and", "wait if and turn = 3"])
  expect_refused(:bad_test, ["wait if turn = 3 or safe > 0", "wait if turn = 3 and and safe > 0"])
  expect_refused(:unknown_word, [
    "wait if appetite < 20",
    "wait if climbing = 0",
    "wait if 3 < turn",
  ])
  expect_refused(:bad_number, ["wait if turn < 1000", "wait if safe > -1", "wait if safe > eaten"])
  expect_refused(:bad_number, ["wait if total < 99999999999999999999", "wait if safe = all"])
  expect parse("send all\nbrood Larks: up early") fails Refusal.bad_line(1, :no_brood_yet)
}

test "only a comment may be in another encoding" {
  expect parse(concat(["# caf", [0xe9], "\nbrood Larks: up early"])).size == 1
  expect parse(concat(["#\nbrood Larks: caf", [0xe9]])) fails Refusal.bad_line(2, :not_utf8)
}

test "a file needs a brood" {
  expect parse(each("", "\n \n", "# brood Larks: up early")) fails Refusal.no_brood
}

test "each limit can be reached, and not passed" {
  expect parse("brood Abcdefghijkl: x")[0].name.size == 12
  expect parse("brood Abcdefghijklm: x") fails Refusal.bad_line(1, :bad_name)
  expect parse("brood A: " + "é".repeat(50))[0].motto.char_count() == 50
  expect parse("brood A: " + "e".repeat(51)) fails Refusal.bad_line(1, :bad_motto)

  rules = "send 40 if turn < 999 and safe = 0\n".repeat(20)
  eight = List.filled_by(8, at => "brood {"A".repeat(at + 1)}: x\n{rules}").join("")
  expect parse(eight).map(it => it.rules.size) == [20].repeat(8)
  expect parse(eight + "wait") fails Refusal.bad_line(169, :too_many_rules)
  expect parse(eight + "brood B: x") fails Refusal.bad_line(169, :too_many_broods)
}

test "no line makes it panic" (start: Bool, bytes: List<u8>) {
  file = concat(["brood Larks: up early\n", if start { "brood " } else { "send 1 if " }, bytes])
  _ = parse(file) catch refusal {
    expect refusal is :bad_line(number, _) and number >= 2
    return
  }
}
