// Decides which shots and title cards tell a match, and in what order.
import ./brood { brood_size }
import ./decision { View }
import ./player { Player }
import ./report
import ./sides { Side }
import ./standoff { Match }
import ./turns { Turn, opening_turns, turns_per_night }

pub data Card { sentences: List<Text>, small_print: List<Text> = [] }

pub type Shot =
  | card(Card)
  | crowds  // a close look at both broods as they wait
  | turn(Turn)
  | eye  // the iris closes on one bird's eye
  | dawn

table hats(side: Side) -> Str {
  :left  => "bowlers"
  :right => "top hats"
}

fn card(sentence: Str, small_print: List<Text> = []) -> Shot {
  :card(Card { sentences: [sentence], small_print })
}

spec fn turns_in(shots: [Shot]) -> [Int] {
  shots.flat_map(shot => if shot is :turn(turn) { [Int(turn)] } else { [] })
}

pub fn write(played: Match) -> List<Shot> {
  // Every turn gets one shot, in order.
  claim turns_in(result) == range_list(0, 12)

  var shots: List<Shot> = [
    :card(Card {
      sentences: ["After You,", "After Seventeen Years"],
      small_print: ["A standoff in one reel"],
    }),
    cast_card(played),
    :crowds,
    card("Each of them thought, “After you.”"),
  ]

  for turn in 0..turns_per_night {
    invariant turns_in(shots) == range_list(0, turn)

    if card_before(played, turn) is some(announcement) { shots.push(:card(announcement)) }
    shots.push(:turn(turn))
    shots.append(shots_after(played, turn))
  }

  shots.push(:dawn)
  shots + closing_cards(played)
}

fn cast_card(played: Match) -> Shot {
  :card(Card {
    sentences: ["The {played.title(:left)}", "and the {played.title(:right)}"],
    small_print: Side.all.flat_map(side => introduce(played.players.of(side), side)),
  })
}

// A match may belie a motto, so it's only quoted. It may be long, so it gets a line to itself.
fn introduce(player: Player, side: Side) -> List<Text> {
  ["The {player.title()}, in {hats(side)}, say:", "“{player.motto()}”"]
}

fn card_before(played: Match, turn: Turn) -> Card? {
  if Side.all.all(side => played.rounds[turn].moves.of(side).sent() == brood_size) {
    return Card { sentences: ["Then everybody went at once."] }
  }

  sentences = Side.all.filter_map(side => announce(played, turn, side))
  if sentences.is_empty() { none } else { Card { sentences } }
}

// Only a brood's first feint, its first scouts and its rush get a card, or there'd be no time left
// for pictures.
fn announce(played: Match, turn: Turn, side: Side) -> Text? {
  name = played.title(side)
  earlier = played.rounds[..turn].map(it => it.moves.of(side))

  match played.rounds[turn].moves.of(side) {
    :feint(_) if not earlier.any(it => it is :feint(_)) => "The {name} only pretended to leave."
    :send(_) if is_rush(played, turn, side) => announce_rush(played, turn, side)
    :send(count) if earlier.all(it => it.sent() == 0) =>
      "The {name} found {count.with_noun("volunteer", "volunteers")}."
    else => none
  }
}

// A rush empties the burrow, and is at least twice any party that the brood sent before. The last
// of a steady trickle, such as the Commuters', can't be said to have run for it.
fn is_rush(played: Match, turn: Turn, side: Side) -> Bool {
  round = played.rounds[turn]
  count = round.moves.of(side).sent()
  round.after.broods.of(side).buried == 0
    and played.rounds[..turn].all(it => it.moves.of(side).sent() * 2 <= count)
}

fn announce_rush(played: Match, turn: Turn, side: Side) -> Text {
  name = played.title(side)
  view = View {
    own: played.field_before(turn).broods.of(side),
    heard: played.rounds[..turn].map(it => it.moves.of(side.other()).footsteps()),
  }

  match played.players.of(side).reason(view) {
    some(:last_turn) => "At the last minute, the {name} ran for it."
    some(:survivor) => "One of their own had made it. The {name} ran."
    some(:footsteps) => "Footsteps overhead! The {name} ran for it."
    some(:nerve) => "The {name} could bear it no longer."
    none => "The {name} ran for it."
  }
}

fn shots_after(played: Match, turn: Turn) -> List<Shot> {
  claim turns_in(result).is_empty()

  // All broods wait through the opening turns, which makes these two cards true.
  if turn == 0 { return [card("Nobody moved.")] }
  if turn == opening_turns - 1 { return [:eye, card("Still nobody moved.")] }

  field = played.rounds[turn].after
  if field.are_birds_full() and not played.field_before(turn).are_birds_full() {
    return [card("The birds could not manage another bite.", ["They had eaten {field.eaten()}."])]
  }

  []
}

fn closing_cards(played: Match) -> List<Shot> {
  claim turns_in(result).is_empty()

  var shots = List<Shot>()
  for side in Side.all {
    buried = played.at_dawn.broods.of(side).buried
    if buried == 0 { continue }

    // A brood's name has no singular.
    how_many = if buried == 1 { "1 of the" } else { "{buried}" }
    shots.push(card("Dawn found {how_many} {played.title(side)} still being polite."))
  }

  verdict = match played.winner() {
    some(side) => "The {played.title(side)} won by {played.margin().with_noun("point", "points")}."
    none => "Seventeen years, and it was a draw."
  }

  shots + [
    card(verdict, [report.score_line(played)]),
    card("The End", ["Next showing in seventeen years"]),
  ]
}
