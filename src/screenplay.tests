import ./entrant { Entrant, Rule }
import ./film_choice
import ./fixtures { Fixture, built_in, enter, lively, match_between, match_of }
import ./strategy { Strategy }
import ./tournament

fn synopsis(played: Match) -> List<Text> {
  write(played).map(shot => match shot {
    :card(it) => (it.sentences + it.small_print).join(" / ")
    :turn(turn) => "{turn}"
    :crowds => "crowds"
    :eye => "eye"
    :dawn => "dawn"
  })
}

// Whether these lines come one straight after another.
fn tells(played: Match, lines: Str) -> Bool { synopsis(played).join(" | ").contains(lines) }

test "a bluff that works" {
  expect synopsis(match_of(:bluffers, :echoes)).join("\n") == """
    After You, / After Seventeen Years / A standoff in one reel
    The Bluffers / and the Echoes / The Bluffers, in bowlers, say: / “feint, and wait for somebody to believe it” / The Echoes, in top hats, say: / “rush when the other side rushes”
    crowds
    Each of them thought, “After you.”
    0
    Nobody moved.
    1
    eye
    Still nobody moved.
    2
    The Bluffers only pretended to leave.
    3
    Footsteps overhead! The Echoes ran for it.
    4
    The birds could not manage another bite. / They had eaten 20.
    Footsteps overhead! The Bluffers ran for it.
    5
    6
    7
    8
    9
    10
    11
    dawn
    The Bluffers won by 4 points. / Bluffers 88, Echoes 84
    The End / Next showing in seventeen years
    """
}

test "the cards for other ways that a night can go" {
  scouting = match_of(:scouts, :stragglers, 6)
  expect tells(scouting, "2 | The Scouts found 4 volunteers. | 3 | 4 | The birds could not")
  expect tells(scouting, "One of their own had made it. The Scouts ran. | 5")
  expect tells(scouting, "At the last minute, the Stragglers ran for it. | 11")
  expect tells(match_of(:echoes, :skeptics), "Then everybody went at once. | 9")
  expect tells(match_of(:hotheads, :echoes), "The Hotheads could bear it no longer. | 3")
  expect tells(match_of(:stragglers, :gentlefolk), "dawn | Dawn found 40 Gentlefolk still being")
  expect tells(match_of(:gentlefolk, :gentlefolk), "it was a draw. / Gentlefolk 0, Gentlefolk 0")
}

fn filmed(seed: Int) -> Match { film_choice.closest(tournament.play(seed).matches) }

test "a rush isn't put down to footsteps that the brood took no notice of" {
  // Hotheads go whatever they hear.
  expect tells(filmed(10), "The Hotheads could bear it no longer. | 5")

  // Three footsteps don't move Bluffers, and a feint only gets a few scouts out of Skeptics.
  both = "The Bluffers could bear it no longer. / The Skeptics could bear it no longer."
  expect tells(filmed(6), "{both} | 10")
  expect tells(filmed(5), "{both} | 9")
}

test "a brood that hears a rush just as its nerve goes still runs for the footsteps" {
  played = filmed(1)
  :built_in(bluffers) = played.players.left else panic("nobody was entered")
  nerve = bluffers.nerve
  expect played.rounds[nerve - 1].moves.right.sent() >= 12
  expect tells(played, "Footsteps overhead! The Bluffers ran for it. | {nerve}")
}

fn against(rival: Strategy, rules: Str, appetite: Int = 20) -> Match {
  match_between(:entered(enter("Owls", rules)), built_in(rival), appetite)
}

test "each brood's motto is quoted under its own name" {
  strategy = each(Strategy.all)
  owls = "The Owls, in bowlers, say: / “trust us”"
  rival = "The {strategy.title}, in top hats, say: / “{strategy.motto}”"
  expect tells(against(strategy, ""), "The Owls / and the {strategy.title} / {owls} / {rival} | ")
}

// The Scouts send 4 in each turn from the fourth on, and the Hotheads all go in the fourth.
test "an entered brood's rush gets the reason that its rule bears out" {
  footsteps = "Footsteps overhead! The Owls ran for it."
  expect tells(against(:hotheads, "send all if heard > 11"), "{footsteps} | 4")
  expect tells(against(:scouts, "send all if total = 8"), "{footsteps} | 5")

  survivor = "One of their own had made it. The Owls ran. | 5"
  expect tells(against(:hotheads, "send all if safe > 0; send 2 if turn = 5"), survivor)

  last_minute = "At the last minute, the Owls ran for it. | 11"
  expect tells(
    against(:hotheads, each("send all if turn = 12", "send all if turn > 11")),
    last_minute,
  )
}

test "and none that just happens to be so, or that belongs to another rule" {
  rules = each(
    "send all if turn = 5",
    "send all if turn = 5 and heard < 41 and total < 41",
    "send all if turn = 5; send all if heard > 0",
    "send all if turn = 6 and total > 0",
    "send all if turn > 4 and heard = 0",
    "send all if turn = 6; send 2 if turn = 5; send all if safe > 0",
    "send all if buried = 38 and safe < 9; send 2 if turn = 5",
    "send all if buried = 38; send 2 if turn = 11",
    "send all if eaten > 0 and safe = 0; send 1",
  )

  expect synopsis(against(:hotheads, rules)).any(card => card.starts_with("The Owls ran for it."))
}

test "the last to leave only make a rush if they're at least twice any earlier party" {
  expect tells(against(:stragglers, "send 13 if turn = 3; send all"), "The Owls ran for it.")
  expect tells(against(:stragglers, "send 10 if turn < 5; send all"), "The Owls ran for it.")
  expect not tells(against(:stragglers, "send 14 if turn = 3; send all"), "The Owls ran")
}

test "the cards read properly for a single cicada" {
  expect tells(against(:stragglers, "send 1"), "The Owls found 1 volunteer. | 2")
  expect tells(against(:stragglers, "send 39 if turn = 3"), "Dawn found 1 of the Owls still being")
  expect tells(against(:stragglers, "send 38 if turn = 3"), "Dawn found 2 Owls still being")
}

test "every turn is shown once and in order, and nobody has moved when the card says so" (
  fixture: Fixture,
) {
  played = fixture.play()
  var shown = 0
  for shot in write(played) {
    if shot is :turn(turn) {
      expect turn == shown
      shown += 1
    }

    if shot is :card(it) and it.sentences[0].ends_with("obody moved.") {
      expect played.rounds[..shown].all(round => round.is_still() and round.arrivals.is_empty())
    }
  }

  expect shown == played.rounds.size
  expect tells(played, "eye | Still nobody moved.")
}

// Every line that a card could truthfully show once this many turns have been seen. A new wording
// has to be added here, under whatever makes it true.
fn true_lines(played: Match, shown: Int) -> List<Text> {
  names = Side.all.map(side => played.players.of(side))
  if shown == 0 {
    return [
      "After You,",
      "After Seventeen Years",
      "A standoff in one reel",
      "The {names[0].title()}",
      "and the {names[1].title()}",
      "Each of them thought, “After you.”",
    ]
      + true_introduction(names[0], "bowlers")
      + true_introduction(names[1], "top hats")
  }

  var lines = List<Text>()
  seen = played.rounds[..shown]
  eaten = seen.sum(round => round.arrivals.count(it => it.fate is :eaten))
  if seen.all(round => round.moves.left is :wait and round.moves.right is :wait) {
    lines += ["Nobody moved.", "Still nobody moved."]
  }

  if eaten == played.at_dawn.appetite {
    lines += ["The birds could not manage another bite.", "They had eaten {eaten}."]
  }

  if shown == 12 { return lines + true_at_dawn(played) }
  if played.rounds[shown].arrivals.size == 80 { lines.push("Then everybody went at once.") }
  lines + Side.all.flat_map(side => true_of_next_move(played, shown, side))
}

// All that's true of a motto in every match is that its brood says it.
fn true_introduction(player: Player, hats: Str) -> List<Text> {
  ["The {player.title()}, in {hats}, say:", "“{player.motto()}”"]
}

fn true_of_next_move(played: Match, turn: Int, side: Side) -> List<Text> {
  name = played.players.of(side).title()
  own = played.rounds[turn - 1].after.broods.of(side)
  match played.rounds[turn].moves.of(side) {
    :wait => []
    :feint(_) => ["The {name} only pretended to leave."]
    :send(1) => ["The {name} found 1 volunteer."]
    :send(count) if count < own.buried => ["The {name} found {count} volunteers."]
    :send(_) if played.players.of(side) is :entered(brood) =>
      true_of_rule(brood, played, turn, side)
    :send(_) => true_reasons_to_run(played, turn, side)
  }
}

// A card about a rush says why it happened. That's only true if it's something that this brood acts
// on, so it isn't enough that there were footsteps, or that one of them had made it.
fn true_reasons_to_run(played: Match, turn: Int, side: Side) -> List<Text> {
  :built_in(player) = played.players.of(side) else panic("it isn't built in")
  name = player.strategy.title
  previous = played.rounds[turn - 1]
  heard = previous.moves.of(side.other()).footsteps()
  has_survivors = previous.after.broods.of(side).safe > 0

  is_startled = match player.strategy {
    :echoes | :bluffers => heard >= 12
    :gentlefolk => heard > 0
    else => false
  }

  is_out_of_patience = match player.strategy {
    :echoes | :bluffers | :skeptics => turn >= player.nerve
    :hotheads => turn >= player.cue
    else => false
  }

  var lines = List<Text>()
  if turn == 11 { lines.push("At the last minute, the {name} ran for it.") }
  if is_startled { lines.push("Footsteps overhead! The {name} ran for it.") }
  if is_out_of_patience { lines.push("The {name} could bear it no longer.") }
  if has_survivors and player.strategy is :scouts | :skeptics {
    lines.push("One of their own had made it. The {name} ran.")
  }

  lines
}

// The same for an entered brood, whose reason has to be one that the rule it followed asks for.
fn true_of_rule(brood: Entrant, played: Match, turn: Int, side: Side) -> List<Text> {
  own = played.rounds[turn - 1].after.broods.of(side)
  heard = played.rounds[..turn].map(it => Int(it.moves.of(side.other()).footsteps()))
  now = Facts {
    turn: turn + 1,  // A rule counts turns from 1.
    heard: heard[turn - 1],
    total: heard.sum(),
    buried: own.buried,
    eaten: own.eaten,
    safe: own.safe,
  }

  rule = brood.rules.first_where(it => holds(it, now)) else panic("it followed no rule")

  sooner = Facts { ..now, turn: now.turn - 1 }
  in_silence = Facts { ..now, heard: 0, total: now.total - now.heard }
  with_none_safe = Facts { ..now, safe: 0 }
  name = brood.name
  var lines: List<Text> = ["The {name} ran for it."]
  if turn == 11 and not holds(rule, sooner) {
    lines.push("At the last minute, the {name} ran for it.")
  }

  if not holds(rule, in_silence) { lines.push("Footsteps overhead! The {name} ran for it.") }
  if not holds(rule, with_none_safe) { lines.push("One of their own had made it. The {name} ran.") }
  lines
}

// The value of each word that a rule can test.
data Facts { turn: Int, heard: Int, total: Int, buried: Int, eaten: Int, safe: Int }

fn holds(rule: Rule, facts: Facts) -> Bool {
  rule.tests.all(it => {
    value = match it.word {
      :turn => facts.turn
      :heard => facts.heard
      :total => facts.total
      :buried => facts.buried
      :eaten => facts.eaten
      :safe => facts.safe
    }

    match it.comparison {
      :less => value < it.number
      :equal => value == it.number
      :greater => value > it.number
    }
  })
}

// The closing cards, in order.
fn true_at_dawn(played: Match) -> List<Text> {
  (left, right) = (played.players.left.title(), played.players.right.title())
  end = played.at_dawn
  var lines = List<Text>()
  for (name, buried) in [(left, end.broods.left.buried), (right, end.broods.right.buried)] {
    if buried == 1 { lines.push("Dawn found 1 of the {name} still being polite.") }
    if buried > 1 { lines.push("Dawn found {buried} {name} still being polite.") }
  }

  lead = end.points.left - end.points.right
  winner = if lead > 0 { left } else { right }
  lines.push(match lead.abs() {
    0 => "Seventeen years, and it was a draw."
    1 => "The {winner} won by 1 point."
    else => "The {winner} won by {lead.abs()} points."
  })

  score = "{left} {end.points.left}, {right} {end.points.right}"
  lines + [score, "The End", "Next showing in seventeen years"]
}

fn expect_only_true_lines(played: Match) {
  var shown = 0, since_dawn = List<Text>()
  for shot in write(played) {
    if shot is :turn(_) { shown += 1 }
    if shot is :dawn { since_dawn.clear() }
    :card(card) = shot else continue

    for line in card.sentences + card.small_print {
      expect true_lines(played, shown).has(line)
      since_dawn.push(line)
    }
  }

  expect since_dawn == true_at_dawn(played)
}

test "no card has a line that isn't known to be true, even in its small print" (fixture: Fixture) {
  // `true_lines` takes the birds' appetite from the record, which has to have it right.
  played = fixture.play()
  expect played.at_dawn.appetite == fixture.appetite
  expect_only_true_lines(played)
}

test "nor when the broods have swapped sides" (fixture: Fixture) {
  expect_only_true_lines(fixture.play().mirrored())
}

test "that goes for real tournaments, whose close matches have draws and one-point wins" {
  matches = List.filled_by(40, seed => tournament.play(seed)).flat_map(it => it.matches)
  expect matches.any(it => it.margin() == 0) and matches.any(it => it.margin() == 1)
  for played in matches { expect_only_true_lines(played) }
}

test "and for entered broods, which move in ways that no built-in brood does" {
  matches = List
    .filled_by(300, seed => {
      tournament.play(seed, [lively("Lurkers", seed), lively("Larks", -1 - seed)]).challenges()
    })
    .join([])

  for played in matches { expect_only_true_lines(played) }

  // The sample is wide enough to have each of their cards in it.
  for words in [
    "minute, the L",
    "made it. The L",
    "! The L",
    "| The Larks ran for",
    "1 volunteer.",
    "1 of",
  ] {
    expect matches.any(played => tells(played, words))
  }
}
