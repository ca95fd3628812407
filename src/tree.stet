// The tree's branches, and what a place on each is worth.
import ./brood { brood_size }
import ./rules

pub table Branch | places: Int | points: Int {
  crown          | 6           | 5
  high           | 12          | 4
  middle         | 16          | 3
  low            | 20          | 2
  lowest         | 26          | 1
}

// Perches are numbered from the top of the tree, and there's one for every cicada in a match.
pub type Perch = Int where 0 <= it < 2 * brood_size

// A perch's branch, and its position among that branch's places.
pub data Spot { branch: Branch, place: Int }

pub fn spot_of(perch: Perch) -> Spot {
  claim 0 <= result.place < result.branch.places

  var place: Int = perch
  for branch in Branch.all {
    if place < branch.places { return Spot { branch, place } }
    place -= branch.places
  }

  panic("the tree has a place for every cicada")
}

pub fn points_for(perch: Perch) -> Int {
  claim result == rules.worth(perch)

  spot_of(perch).branch.points
}

// No two perches are the same spot, and a later one is never worth more than an earlier one.
pub proof fn best_branches_go_first(earlier: Perch, later: Perch) {
  require earlier < later

  claim spot_of(earlier) != spot_of(later)
  claim points_for(earlier) >= points_for(later) >= 1
}

expect Branch.all.sum(branch => branch.places) == 2 * brood_size

expect [0, 5, 6, 17, 18, 33, 34, 53, 54, 79].map(perch => points_for(perch))
  == [5, 5, 4, 4, 3, 3, 2, 2, 1, 1]
