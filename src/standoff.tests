import ./fixtures { Fixture, built_in, match_between, match_of }

test "the first brood out fills the birds, and its survivors get the best branches" {
  played = match_of(:hotheads, :stragglers, 20)
  expect played.at_dawn.broods.left.eaten == 20 and played.at_dawn.broods.right.eaten == 0
  expect played.at_dawn.points == Pair { left: 6 * 5 + 12 * 4 + 2 * 3, right: 14 * 3 + 20 * 2 + 6 }
  expect played.winner() == :right and played.margin() == 4
}

test "a feint draws out a brood that follows footsteps" {
  played = match_of(:bluffers, :echoes, 25)
  expect played.rounds[3].moves == Pair { left: Move.feint(20), right: Move.wait }
  expect played.rounds[3].after.broods.left.buried == 40
  expect played.rounds[4].moves == Pair { left: Move.wait, right: Move.send(40) }
  expect played.rounds[5].moves == Pair { left: Move.send(40), right: Move.wait }
  expect played.at_dawn.broods.left.safe == 40 and played.at_dawn.broods.right.safe == 15
}

test "those still buried at dawn score nothing" {
  played = match_of(:gentlefolk, :stragglers, 20)
  expect played.at_dawn.broods.left.buried == 40 and played.at_dawn.points.left == 0
}

test "neither side is favored when both rush at once" {
  twin = built_in(:hotheads)
  var wins = Pair { left: 0, right: 0 }
  for seed in 0..1000 {
    if match_between(twin, twin, 20, seed).winner() is some(side) { wins.of(side) += 1 }
  }

  expect wins.left > 430 and wins.right > 430
}

test "the record accounts for every cicada in every turn" (
  players: Pair<Player>,
  appetite: Appetite,
  seed: Int,
) {
  worth = [5].repeat(6) + [4].repeat(12) + [3].repeat(16) + [2].repeat(20) + [1].repeat(26)
  played = match_between(players.left, players.right, appetite, seed)
  var so_far = List<Arrival>(), points = Pair { left: 0, right: 0 }
  for turn, round in played.rounds {
    before = played.field_before(turn)
    expect before.eaten() + before.safe() == so_far.size and before.points == points
    for arrival in round.arrivals {
      perch = so_far.size - appetite
      expect arrival.fate == if perch < 0 { Fate.eaten } else { Fate.safe(perch) }
      if perch >= 0 { points.of(arrival.side) += worth[perch] }
      so_far.push(arrival)
    }

    for side in Side.all {
      counts = round.after.broods.of(side)
      expect round.arrivals.count(it => it.side == side) == round.moves.of(side).sent()
      expect counts.buried == 40 - so_far.count(it => it.side == side)
      expect counts.eaten == so_far.count(it => it.side == side and it.fate is :eaten)
      expect counts.climbing == 0
    }

    expect round.after.points == points
  }

  expect played.rounds.size == 12 and played.rounds[11].after == played.at_dawn
}

test "a brood plays the same against anyone, until it hears or suffers something different" (
  own: Player,
  rivals: (Player, Player),
  appetites: (Appetite, Appetite),
  side: Side,
) {
  var players = Pair { left: own, right: own }
  players.of(side.other()) = rivals.0
  one = match_between(players.left, players.right, appetites.0)
  players.of(side.other()) = rivals.1
  two = match_between(players.left, players.right, appetites.1)

  for turn, a in one.rounds {
    b = two.rounds[turn]
    expect a.moves.of(side) == b.moves.of(side)
    if a.moves.of(side.other()).footsteps() != b.moves.of(side.other()).footsteps() { return }
    if a.after.broods.of(side) != b.after.broods.of(side) { return }
  }
}

test "a mirrored match has the same moves and fates, each on the other side" (fixture: Fixture) {
  played = fixture.play()
  mirror = played.mirrored()
  expect mirror.mirrored() == played and mirror.at_dawn == mirror.rounds[11].after

  for (was, now) in [(Side.left, Side.right), (Side.right, Side.left)] {
    expect mirror.players.of(now) == played.players.of(was)
    for turn, round in played.rounds {
      seen = mirror.rounds[turn]
      expect seen.moves.of(now) == round.moves.of(was)
      expect seen.after.broods.of(now) == round.after.broods.of(was)
      expect seen.after.points.of(now) == round.after.points.of(was)
      expect seen.arrivals.map(it => (it.side == now, it.fate))
        == round.arrivals.map(it => (it.side == was, it.fate))
    }
  }
}
