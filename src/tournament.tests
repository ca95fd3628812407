import ./fixtures { RuleSets, enter, enter_all }

test "every pairing is played once, against the same birds" (seed: Int) {
  matches = play(seed).matches
  expect matches.size == 28
  expect matches.all(it => it.at_dawn.appetite == matches[0].at_dawn.appetite)
  for a in Strategy.all {
    for b in Strategy.all {
      meetings = matches.count(it => {
        pair = (it.title(:left), it.title(:right))
        pair == (a.title, b.title) or pair == (b.title, a.title)
      })

      expect meetings == if a == b { 0 } else { 1 }
    }
  }
}

// Habits are the one other thing that a brood's moves depend on.
test "a brood's habits give nothing away, since each one comes with every appetite" {
  var seen = Set<(Appetite, Strategy, Text)>()
  for seed in 0..1000 {
    night = play(seed)

    // The first brood's seven matches have everyone in them.
    for played in night.matches[..7] {
      for player in [played.players.left, played.players.right] {
        :built_in(it) = player else panic("nobody was entered")
        for habit in ["cue {it.cue}", "nerve {it.nerve}", "party {it.party}"] {
          seen.add((night.appetite, it.strategy, habit))
        }
      }
    }
  }

  expect seen.size == 9 * 8 * (6 + 3 + 4)
}

test "entered broods play the built-in ones, and then those entered after them" {
  night = play(17, [enter("Owls"), enter("Larks"), enter("Bats")])
  regulars = "Scouts Echoes Bluffers Stragglers Hotheads Commuters Skeptics Gentlefolk"
  challenges = night.challenges()
  expect night.matches == play(17).matches + challenges
  expect challenges.map(it => it.title(:left))
    == ["Owls"].repeat(10) + ["Larks"].repeat(9) + ["Bats"].repeat(8)
  expect challenges.map(it => it.title(:right)).join(" ")
    == "{regulars} Larks Bats {regulars} Bats {regulars}"
}

test "a match is the same whichever other broods are entered, and whatever their rules" (
  seed: Int,
  sets: RuleSets,
) {
  // These two come out together with others in most turns, so their luck matters.
  owls = enter("Owls", "send 4")
  larks = enter("Larks", "send all if turn = 12; send 3")
  others = enter_all(sets)
  half = others.size / 2
  crowded = play(seed, others[..half] + [owls] + others[half..] + [larks])
  for entrants in [others, [owls], [larks], [owls, larks]] {
    expect play(seed, entrants).matches.all(it => crowded.matches.has(it))
  }
}

test "being entered first is no help when two broods rush at once" {
  twins = [enter("Owls", "send all"), enter("Larks", "send all")]
  var wins = Pair { left: 0, right: 0 }
  for seed in 0..400 {
    if play(seed, twins).challenges()[8].winner() is some(side) { wins.of(side) += 1 }
  }

  expect wins.left > 165 and wins.right > 165
}
