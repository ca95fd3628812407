// Times each cicada's trip from its seat to its fate. The cicadas, the birds and the scoreboard all
// go by these times, so they stay in step.
import ./brood { brood_size }
import ./field { Fate, Field }
import ./rules
import ./sides { Pair, Side }
import ./standoff { Match }
import ./turns { Turn }

pub const shaft_ms = 450
pub const walk_ms = 1100
pub const lift_ms = 160
pub const climb_ms = 900

// The birds need a longer gap behind a cicada that they eat than behind one that they let by.
const gap_after_eaten_ms = 230
const gap_after_safe_ms = 90

// The cicada is climbing from when it `leaves` its seat until the trip `ends`. It `arrives` at the
// foot of the tree in between.
pub data Trip { side: Side, seat: Int, fate: Fate, leaves: Int, arrives: Int, ends: Int }

// The seat of the first cicada that was still buried when this turn began.
pub fn first_seat(played: Match, turn: Turn, side: Side) -> Int {
  brood_size - played.field_before(turn).broods.of(side).buried
}

// How many of a brood had left the ground before this arrival of the turn.
spec fn next_seat(played: Match, turn: Turn, side: Side, at: Size) -> Int {
  before = rules.field_before(played.rounds, turn, Field(played.at_dawn.appetite))
  gone = brood_size - before.broods.of(side).buried
  gone + played.rounds[turn].arrivals.first_items(at).count(it => it.side == side)
}

spec fn is_trip_of(trip: Trip, played: Match, turn: Turn, at: Size) -> Bool {
  played.rounds[turn].arrivals.get(at) is some(arrival)
    and trip.side == arrival.side
    and trip.fate == arrival.fate
    and trip.seat == next_seat(played, turn, trip.side, at)
}

pub fn schedule(played: Match, turn: Turn, start: Int) -> List<Trip> {
  // Each arrival gets one trip, to the same fate, by the next cicada in its brood's seats.
  claim result.size == played.rounds[turn].arrivals.size
  claim every at, trip in result { is_trip_of(trip, played, turn, at) }

  // They reach the tree one at a time, in the order of the record.
  claim every at in 1..result.size { result[at - 1].arrives < result[at].arrives }
  claim every trip in result { start <= trip.leaves < trip.arrives < trip.ends }

  var seats = Pair {
    left: first_seat(played, turn, :left),
    right: first_seat(played, turn, :right),
  }

  var trips = List<Trip>(), leaves = start
  for index, arrival in played.rounds[turn].arrivals {
    invariant every side: Side { seats.of(side) == next_seat(played, turn, side, index) }
    invariant start <= leaves and every trip in trips { trip.arrives < leaves + shaft_ms + walk_ms }

    is_eaten = arrival.fate is :eaten
    arrives = leaves + shaft_ms + walk_ms
    trips.push(Trip {
      side: arrival.side,
      seat: seats.of(arrival.side),
      fate: arrival.fate,
      leaves,
      arrives,
      ends: arrives + if is_eaten { lift_ms } else { climb_ms },
    })

    seats.of(arrival.side) += 1
    leaves += if is_eaten { gap_after_eaten_ms } else { gap_after_safe_ms }
  }

  trips
}
