// Times each cicada's trip from its seat to its fate. The cicadas, the birds and the scoreboard all
// go by these times, so they stay in step.
import ./brood { brood_size }
import ./field { Fate }
import ./rules
import ./sides { Pair, Side }
import ./standoff { Round }

pub const shaft_ms = 450
pub const walk_ms = 1100
pub const lift_ms = 160
pub const climb_ms = 900

// The birds need a longer gap behind a cicada that they eat than behind one that they let by.
const gap_after_eaten_ms = 230
const gap_after_safe_ms = 90

// The cicada is climbing from when it `leaves` its seat until the trip `ends`. It `arrives` at the
// foot of the tree in between.
pub data Trip { side: Side, seat: Int, fate: Fate, leaves: Int, arrives: Int, ends: Int }

// The seat of the first cicada that was still buried when this round began.
pub fn first_seat(round: Round, side: Side) -> Int {
  brood_size - round.after.broods.of(side).buried - round.moves.of(side).sent()
}

// How many of a brood had left the ground before this arrival of the round.
spec fn next_seat(round: Round, side: Side, at: Int) -> Int {
  gone = brood_size - round.after.broods.of(side).buried
  gone
    - rules.sent(round.moves.of(side))
    + round.arrivals.first_items(at).count(it => it.side == side)
}

spec fn is_trip_of(trip: Trip, round: Round, at: Int) -> Bool {
  round.arrivals.get(at) is some(arrival)
    and trip.side == arrival.side
    and trip.fate == arrival.fate
    and trip.seat == next_seat(round, trip.side, at)
}

pub fn schedule(round: Round, start: Int) -> List<Trip> {
  // Each arrival gets one trip, to the same fate, by the next cicada in its brood's seats.
  claim result.size == round.arrivals.size
  claim every at, trip in result { is_trip_of(trip, round, at) }

  // They reach the tree one at a time, in the order of the record.
  claim every at in 1..result.size { result[at - 1].arrives < result[at].arrives }
  claim every trip in result { start <= trip.leaves < trip.arrives < trip.ends }

  var seats = Pair { left: first_seat(round, :left), right: first_seat(round, :right) }
  var trips = List<Trip>(), leaves = start
  for index, arrival in round.arrivals {
    invariant every side: Side { seats.of(side) == next_seat(round, side, index) }
    invariant start <= leaves and every trip in trips { trip.arrives < leaves + shaft_ms + walk_ms }

    is_eaten = arrival.fate is :eaten
    arrives = leaves + shaft_ms + walk_ms
    trips.push(Trip {
      side: arrival.side,
      seat: seats.of(arrival.side),
      fate: arrival.fate,
      leaves,
      arrives,
      ends: arrives + if is_eaten { lift_ms } else { climb_ms },
    })

    seats.of(arrival.side) += 1
    leaves += if is_eaten { gap_after_eaten_ms } else { gap_after_safe_ms }
  }

  trips
}
