// Plays every pairing, ranks the broods and picks the closest match.
import random
import ./field { Appetite }
import ./sides { Pair, Side }
import ./standoff { Match }
import ./strategy { Player, Strategy }

// Every match has the same birds, so that no brood is luckier with them than another.
pub data Tournament { appetite: Appetite, matches: List<Match> }

pub fn play(seed: Int) -> Tournament {
  var rng = random.new(seed)

  // Near half a brood, going first costs about as much as the best branches are worth.
  appetite = rng.between(16, 24)

  var players = List<Player>()
  for strategy in Strategy.all { players.push(Player.draw(strategy, edit rng)) }

  var matches = List<Match>()
  for index, left in players {
    for right in players[index + 1..] {
      matches.push(standoff.play(Pair { left, right }, appetite, edit rng))
    }
  }

  Tournament { appetite, matches }
}

// Of equally close matches, the one with fewer still turns makes the better film.
pub fn closest(matches: [Match]) -> Match {
  require matches.size > 0
  claim matches.has(result)
  claim every other in matches { gap(result) <= gap(other) }

  matches.min_by(it => (it.margin(), it.rounds.count(round => round.is_still())))
    else panic("there's at least one match")
}

spec fn gap(played: Match) -> Int {
  points = played.at_dawn.points
  max(points.left, points.right) - min(points.left, points.right)
}

// One brood's totals over all of its matches.
pub data Standing {
  strategy: Strategy,
  points: Int = 0,
  won: Int = 0,
  drawn: Int = 0,
  lost: Int = 0,
  safe: Int = 0,
  eaten: Int = 0,
  buried: Int = 0,
}

fn Standing.add(edit self, played: Match, side: Side) {
  counts = played.at_dawn.broods.of(side)
  @points += played.at_dawn.points.of(side)
  @safe += counts.safe
  @eaten += counts.eaten
  @buried += counts.buried
  match played.winner() {
    none => @drawn += 1
    some(winner) if winner == side => @won += 1
    some(_) => @lost += 1
  }
}

// Ranked by points, and then by matches won.
pub fn standings(matches: [Match]) -> List<Standing> {
  var rows = Strategy.all.map(strategy => Standing { strategy })
  for played in matches {
    for side in Side.all {
      rows[Int(played.players.of(side).strategy)].add(played, side)
    }
  }

  rows.sorted_by(row => (-row.points, -row.won))
}
