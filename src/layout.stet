// Where things are in the film's frame, which is 960 by 720.
import ./brood { brood_size }
import ./sides { Side }
import ./track { Point, point }
import ./tree { Branch, Perch }

pub const trunk_x = 480
pub const ground_y = 430

// Where a cicada's feet are as it's swallowed.
pub const between_beaks = point(trunk_x, 362)

const seats_per_row = 10
const perch_spacing = 28

// The right half of the set is a mirror image of the left.
pub fn beside_trunk(side: Side, distance: Int) -> Int {
  if side is :left { trunk_x - distance } else { trunk_x + distance }
}

pub fn hole_x(side: Side) -> Int { beside_trunk(side, 330) }

// Cicadas leave in the order of their seats, so the top row empties first.
pub fn seat(side: Side, number: Int) -> Point {
  require 0 <= number < brood_size

  row = number / seats_per_row
  column = number % seats_per_row
  point(beside_trunk(side, 410 - column * 36 - row % 2 * 14), 520 + row * 39)
}

pub fn branch_y(branch: Branch) -> Int { 72 + Int(branch) * 52 }

// How far a branch's outermost perch is from the trunk.
pub fn branch_reach(branch: Branch) -> Int { 6 + branch.places / 2 * perch_spacing }

// A branch fills from its tips, on alternate sides, so that nobody has to squeeze past.
pub fn perch(number: Perch) -> Point {
  spot = tree.spot_of(number)
  distance = branch_reach(spot.branch) - spot.place / 2 * perch_spacing
  point(beside_trunk(Side.all[spot.place % 2], distance), branch_y(spot.branch))
}

test "no two seats or perches overlap" {
  var places = List.filled_by(80, number => perch(number))
  for side in Side.all {
    places.append(List.filled_by(40, number => seat(side, number)))
  }

  for a in places {
    expect 20 < a.x < 940 and 40 < a.y < 650
    expect places.count(b => (a.x - b.x).abs() < 28 and (a.y - b.y).abs() < 39) == 1
  }
}
