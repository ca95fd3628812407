// What must never happen in a match, proved of any true record. `standoff.play` and
// `tournament.play` claim that theirs are true.
import ./field { Field }
import ./rules
import ./sides { Side }
import ./standoff { Match }
import ./tree
import ./turns { Turn }

// A brood that waits or feints stays just as it was, whatever the other does.
pub proof fn a_feint_moves_nobody(played: Match, turn: Turn, side: Side) {
  require rules.is_true_record(played)
  require played.rounds[turn].moves.of(side) is :wait | :feint(_)

  spec round = played.rounds[turn]
  spec before = rules.field_before(played.rounds, turn, Field(played.at_dawn.appetite))
  claim every arrival in round.arrivals { arrival.side != side }
  claim round.after.broods.of(side) == before.broods.of(side)
  claim round.after.points.of(side) == before.points.of(side)

  prove rules.follows(round, before)
  prove every arrival in round.arrivals { rules.score(arrival, side) == 0 }
}

// This is why every film can say, "Still nobody moved."
pub proof fn nobody_moves_at_first(played: Match, turn: Turn, side: Side) {
  require rules.is_true_record(played), turn < 2
  require rules.are_chosen_blind(played.rounds, played.players, Field(played.at_dawn.appetite))

  claim played.rounds[turn].moves.of(side) is :wait
}

pub proof fn dawn_finds_nobody_climbing(played: Match, side: Side) {
  require rules.is_true_record(played)

  spec counts = played.at_dawn.broods.of(side)
  claim counts.buried + counts.eaten + counts.safe == 40
}

// A match in which nobody ever moved would keep every other rule here.
pub proof fn only_gentlefolk_and_entered_broods_miss_the_dawn(played: Match, side: Side) {
  require rules.is_true_record(played)
  require played.players.of(side) is :built_in(brood) and brood.strategy is not :gentlefolk
  require rules.are_chosen_blind(played.rounds, played.players, Field(played.at_dawn.appetite))

  claim played.at_dawn.broods.of(side).buried == 0
}

// Take any two cicadas that came out in a night. If the earlier one lived, so did the later one, on
// another spot that's worth no more.
pub proof fn latecomers_never_do_better(
  played: Match,
  turn: Turn,
  at: Size,
  later_turn: Turn,
  later_at: Size,
) {
  require rules.is_true_record(played)
  require at < played.rounds[turn].arrivals.size
  require later_at < played.rounds[later_turn].arrivals.size
  require (turn, at) < (later_turn, later_at)

  claim if played.rounds[turn].arrivals[at].fate is :safe(perch) {
    played.rounds[later_turn].arrivals[later_at].fate is :safe(later_perch)
      and tree.spot_of(later_perch) != tree.spot_of(perch)
      and rules.worth(later_perch) <= rules.worth(perch)
  }

  fate_goes_by_place(played, turn, at)
  fate_goes_by_place(played, later_turn, later_at)
  if turn < later_turn { later_turns_come_later(played, turn, later_turn) }

  // So the later one has the higher perch number, and the tree does the rest.
  if played.rounds[turn].arrivals[at].fate is :safe(perch)
      and played.rounds[later_turn].arrivals[later_at].fate is :safe(later_perch) {
    tree.best_branches_go_first(perch, later_perch)
  }
}

// How many had reached the tree when this turn began.
spec fn ahead_of(played: Match, turn: Int) -> Int {
  rules.arrived(rules.field_before(played.rounds, turn, Field(played.at_dawn.appetite)))
}

proof fn fate_goes_by_place(played: Match, turn: Turn, at: Size) {
  require rules.is_true_record(played), at < played.rounds[turn].arrivals.size

  spec fate = played.rounds[turn].arrivals[at].fate
  claim rules.is_due(fate, ahead_of(played, turn) + at, played.at_dawn.appetite)
}

proof fn later_turns_come_later(played: Match, turn: Turn, later_turn: Turn) {
  require rules.is_true_record(played), turn < later_turn
  claim ahead_of(played, turn) + played.rounds[turn].arrivals.size <= ahead_of(played, later_turn)

  if turn + 1 < later_turn { later_turns_come_later(played, turn, later_turn - 1) }
}
