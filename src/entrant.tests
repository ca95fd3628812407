import ./brood { Brood, Count }
import ./fixtures { brood_after }

fn move_of(rules: Rules, heard: List<Count>, own: Brood = Brood()) -> Move {
  Entrant { name: "Lurkers", motto: "lurk", rules }.choose(View { own, heard })
}

fn when(word: Word, comparison: Comparison, number: Number) -> Test {
  Test { word, comparison, number }
}

test "an entered brood waits through turns 1 and 2, whatever its rules say" {
  rules: Rules = [Rule { action: :send(40) }]
  expect move_of(rules, []) == :wait
  expect move_of(rules, [0]) == :wait
  expect move_of(rules, [0, 0]) == :send(40)
}

test "each word has its own value, and each sign its own meaning" {
  (word, value) = each(
    (Word.turn, 5),
    (Word.heard, 7),
    (Word.total, 19),
    (Word.buried, 29),
    (Word.eaten, 8),
    (Word.safe, 3),
  )

  for (comparison, number) in [
    (Comparison.less, 1),
    (Comparison.equal, 0),
    (Comparison.greater, -1),
  ] {
    for offset in -1..=1 {
      rule = Rule { action: :feint(1), tests: [when(word, comparison, value + offset)] }
      expected = if offset == number { Move.feint(1) } else { Move.wait }
      expect move_of([rule], [0, 0, 12, 7], brood_after(8, 3)) == expected
    }
  }
}

test "it follows the first rule whose tests all hold, even one that says to wait" {
  rules: Rules = [
    Rule { action: :wait, tests: [when(:turn, :equal, 4), when(:heard, :greater, 0)] },
    Rule { action: :send(2), tests: [when(:turn, :greater, 3)] },
    Rule { action: :feint(9), tests: [when(:total, :greater, 0)] },
  ]

  expect move_of(rules, [0, 0, 1]) == :wait
  expect move_of(rules, [0, 1, 0]) == :send(2)
  expect move_of(rules, [0, 1]) == :feint(9)
  expect move_of(rules, [0, 0]) == :wait
}

test "a move takes at most those still buried, and with none left it waits" {
  expect move_of([Rule { action: :send(30) }], [0, 0, 0], brood_after(20, 19)) == :send(1)
  expect move_of([Rule { action: :feint(40) }], [0, 0, 0], brood_after(5, 0)) == :feint(35)
  expect move_of([Rule { action: :feint(1) }], [0, 0, 0], brood_after(20, 20)) == :wait
}
