// The rules of a match, as claims put them. Nothing here runs. It has its own `sent`, `footsteps`
// and `worth`, so that a slip in the code's can't change the rules to suit itself.
import ./brood { Count }
import ./decision { Move, View }
import ./field { Fate, Field }
import ./player { Player }
import ./sides { Pair, Side }
import ./standoff { Arrival, Match, Round }

// Only a move that sends cicadas takes any out of the ground.
pub spec fn sent(move: Move) -> Int {
  if move is :send(count) { count } else { 0 }
}

pub spec fn footsteps(move: Move) -> Int {
  if move is :feint(count) { count } else { sent(move) }
}

// There are 6 perches worth five points, 12 worth four, 16 worth three and 20 worth two.
pub spec fn worth(perch: Int) -> Int {
  if perch < 6 {
    5
  } else if perch < 18 {
    4
  } else if perch < 34 {
    3
  } else if perch < 54 {
    2
  } else {
    1
  }
}

// The birds eat the first that come, and the rest take the perches in order.
pub spec fn is_due(fate: Fate, ahead: Int, appetite: Int) -> Bool {
  match fate {
    :eaten => ahead < appetite
    :safe(perch) => perch == ahead - appetite
  }
}

// How many have reached the tree.
pub spec fn arrived(field: Field) -> Int {
  field.broods.left.eaten
    + field.broods.left.safe
    + field.broods.right.eaten
    + field.broods.right.safe
}

pub spec fn meet_their_fates(arrivals: [Arrival], before: Field) -> Bool {
  every at, arrival in arrivals { is_due(arrival.fate, arrived(before) + at, before.appetite) }
}

pub spec fn score(arrival: Arrival, side: Side) -> Int {
  if arrival.side == side and arrival.fate is :safe(perch) { worth(perch) } else { 0 }
}

// A brood's eaten, safe and points go up by just what its arrivals show.
pub spec fn tallies(arrivals: [Arrival], side: Side, before: Field, after: Field) -> Bool {
  was = before.broods.of(side)
  now = after.broods.of(side)
  now.eaten == was.eaten + arrivals.count(it => it.side == side and it.fate is :eaten)
    and now.safe == was.safe + arrivals.count(it => it.side == side and it.fate is :safe(_))
    and after.points.of(side) == before.points.of(side) + arrivals.sum(it => score(it, side))
}

// As many leave the ground and reach the tree as were sent, and nobody is left climbing.
pub spec fn carries_out(round: Round, side: Side, before: Field) -> Bool {
  count = sent(round.moves.of(side))
  round.after.broods.of(side).buried == before.broods.of(side).buried - count
    and round.arrivals.count(it => it.side == side) == count
    and round.after.broods.of(side).climbing == 0
}

// Whether a round is a true record of its moves being made on this field.
pub spec fn follows(round: Round, before: Field) -> Bool {
  round.after.appetite == before.appetite
    and arrived(round.after) == arrived(before) + round.arrivals.size
    and meet_their_fates(round.arrivals, before)
    and every side: Side {
      carries_out(round, side, before) and tallies(round.arrivals, side, before, round.after)
    }
}

// How things stood when a turn began.
pub spec fn field_before(rounds: [Round], turn: Int, midnight: Field) -> Field {
  if 0 < turn <= rounds.size { rounds[turn - 1].after } else { midnight }
}

pub spec fn follow_on(rounds: [Round], midnight: Field) -> Bool {
  every turn, round in rounds { follows(round, field_before(rounds, turn, midnight)) }
}

// Twelve turns lead from an untouched field to the one at dawn.
pub spec fn is_true_record(played: Match) -> Bool {
  played.rounds.size == 12
    and follow_on(played.rounds, Field(played.at_dawn.appetite))
    and played.at_dawn == played.rounds[11].after
}

// Whether these are the footsteps that a side heard from the other, in each of these rounds.
pub spec fn was_heard(heard: [Count], rounds: [Round], side: Side) -> Bool {
  heard.size == rounds.size
    and every turn, round in rounds { heard[turn] == footsteps(round.moves.of(side.other())) }
}

// Each move is the one that its brood's rule gives for its own counts and what it had heard.
pub spec fn are_chosen_blind(rounds: [Round], players: Pair<Player>, midnight: Field) -> Bool {
  every turn, round in rounds {
    every side: Side {
      any view: View {
        view.own == field_before(rounds, turn, midnight).broods.of(side)
          and was_heard(view.heard, rounds[..turn], side)
          and round.moves.of(side) == players.of(side).choose(view)
      }
    }
  }
}

// Whether two records differ only in that each brood is on the other side.
pub spec fn is_mirror(mirror: Match, played: Match) -> Bool {
  mirror.players.left == played.players.right
    and mirror.players.right == played.players.left
    and is_mirror_field(mirror.at_dawn, played.at_dawn)
    and mirror.rounds.size == played.rounds.size
    and every turn, round in played.rounds { is_mirror_round(mirror.rounds[turn], round) }
}

pub spec fn is_mirror_round(mirror: Round, round: Round) -> Bool {
  mirror.moves.left == round.moves.right
    and mirror.moves.right == round.moves.left
    and is_mirror_field(mirror.after, round.after)
    and mirror.arrivals.size == round.arrivals.size
    and every at, arrival in round.arrivals {
      mirror.arrivals[at].side != arrival.side and mirror.arrivals[at].fate == arrival.fate
    }
}

pub spec fn is_mirror_field(mirror: Field, field: Field) -> Bool {
  mirror.appetite == field.appetite and every side: Side {
    mirror.broods.of(side) == field.broods.of(side.other())
      and mirror.points.of(side) == field.points.of(side.other())
  }
}
