import ./fixtures { Fixture, match_of }

fn synopsis(played: Match) -> List<Text> {
  write(played).map(shot => match shot {
    :card(it) => (it.sentences + it.small_print).join(" / ")
    :turn(turn) => "{turn}"
    :crowds => "crowds"
    :eye => "eye"
    :dawn => "dawn"
  })
}

// Whether these lines come one straight after another.
fn tells(played: Match, lines: Str) -> Bool { synopsis(played).join(" | ").contains(lines) }

test "a bluff that works" {
  expect synopsis(match_of(:bluffers, :echoes)).join("\n") == """
    After You, / After Seventeen Years / A standoff in one reel
    The Bluffers / and the Echoes / The Bluffers, in bowlers, feint, and wait for somebody to believe it. / The Echoes, in top hats, rush when the other side rushes.
    crowds
    Each of them thought, “After you.”
    0
    Nobody moved.
    1
    eye
    Still nobody moved.
    2
    The Bluffers only pretended to leave.
    3
    Footsteps overhead! The Echoes ran for it.
    4
    The birds could not manage another bite. / They had eaten 20.
    Footsteps overhead! The Bluffers ran for it.
    5
    6
    7
    8
    9
    10
    11
    dawn
    The Bluffers won by 4 points. / Bluffers 88, Echoes 84
    The End / Next showing in seventeen years
    """
}

test "the cards for other ways that a night can go" {
  scouting = match_of(:scouts, :stragglers, 6)
  expect tells(scouting, "2 | The Scouts found 4 volunteers. | 3 | 4 | The birds could not")
  expect tells(scouting, "One of their own had made it. The Scouts ran. | 5")
  expect tells(scouting, "At the last minute, the Stragglers ran for it. | 11")
  expect tells(match_of(:echoes, :skeptics), "Then everybody went at once. | 9")
  expect tells(match_of(:hotheads, :echoes), "The Hotheads could bear it no longer. | 3")
  expect tells(match_of(:stragglers, :gentlefolk), "dawn | Dawn found 40 Gentlefolk still being")
  expect tells(match_of(:gentlefolk, :gentlefolk), "it was a draw. / Gentlefolk 0, Gentlefolk 0")
}

test "every turn is shown once and in order, and nobody has moved when the card says so" (
  fixture: Fixture,
) {
  played = fixture.play()
  var shown = 0
  for shot in write(played) {
    if shot is :turn(turn) {
      expect turn == shown
      shown += 1
    }

    if shot is :card(it) and it.sentences[0].ends_with("obody moved.") {
      expect played.rounds[..shown].all(round => round.is_still() and round.arrivals.is_empty())
    }
  }

  expect shown == played.rounds.size
  expect tells(played, "eye | Still nobody moved.")
}

// A card about a brood comes just before the turn that it describes.
fn expect_true_of(sentence: Str, played: Match, turn: Int, side: Side) {
  move = played.rounds[turn].moves.of(side)
  before = played.rounds[turn - 1]
  if sentence.contains("pretended") {
    expect move is :feint(_)
  } else if sentence.contains("volunteers") {
    expect sentence.contains(" {move.sent()} volunteers") and move.sent() > 1
  } else {
    expect move == :send(before.after.broods.of(side).buried)
  }

  if sentence.contains("last minute") { expect turn == 11 }
  if sentence.contains("Footsteps") { expect before.moves.of(side.other()) is not :wait }
  if sentence.contains("had made it") { expect before.after.broods.of(side).safe > 0 }
}

test "what the cards say about the night is true" (fixture: Fixture) {
  played = fixture.play()
  if played.title(:left) == played.title(:right) { return }  // A brood never meets itself.

  var shown = 0
  for shot in write(played) {
    if shot is :turn(_) { shown += 1 }
    :card(it) = shot else continue
    if shown == 0 { continue }

    so_far = played.rounds[shown - 1].after
    for sentence in it.sentences {
      if sentence.contains("another bite") { expect so_far.eaten() == fixture.appetite }
      if sentence.contains("everybody") { expect played.rounds[shown].arrivals.size == 80 }
      side = Side.all.first_where(side => sentence.contains(played.title(side))) else continue
      lead = so_far.points.of(side) - so_far.points.of(side.other())
      if sentence.contains("won by") {
        expect shown == 12 and lead > 0 and sentence.contains("won by {lead} point")
      } else if sentence.contains("polite") {
        expect shown == 12 and sentence.contains("found {so_far.broods.of(side).buried} ")
      } else {
        expect_true_of(sentence, played, shown, side)
      }
    }
  }
}
