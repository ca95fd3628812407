import ./fixtures { RuleSets, built_in, enter_all, match_of }
import ./strategy { Strategy }
import ./tournament { Tournament }

test "the standings add up the matches, best first" (seed: Int, sets: RuleSets) {
  entrants = enter_all(sets)
  Tournament { players, matches, .. } = tournament.play(seed, entrants)
  rows = rank(players, matches)
  expect players.map(it => "{it.title()}")
    == Strategy.all.map(it => "{it.title}") + entrants.map(it => it.name)
  expect rows.sorted_by(row => row.entry).map(row => row.player) == players
  expect rows.map(row => (row.points, row.won, -row.entry)).reversed().is_sorted()

  for row in rows {
    var scores = List<(Int, Int)>(), safe = 0, eaten = 0
    for played in matches {
      end = played.at_dawn
      if played.players.left == row.player {
        scores.push((end.points.left, end.points.right))
        safe += end.broods.left.safe
        eaten += end.broods.left.eaten
      } else if played.players.right == row.player {
        scores.push((end.points.right, end.points.left))
        safe += end.broods.right.safe
        eaten += end.broods.right.eaten
      }
    }

    expect row == Standing {
      player: row.player,
      entry: row.entry,
      points: scores.sum(it => it.0),
      won: scores.count(it => it.0 > it.1),
      drawn: scores.count(it => it.0 == it.1),
      lost: scores.count(it => it.0 < it.1),
      safe,
      eaten,
      buried: (7 + sets.size) * 40 - safe - eaten,
    }
  }
}

fn ranking(matches: [Match]) -> List<Strategy> {
  rank(Strategy.all.map(it => built_in(it)), matches).map(row => Strategy.all[row.entry])
}

test "broods that are level on points and wins keep the order of the table" {
  expect ranking([]) == Strategy.all

  // The same match, won once by the Skeptics and once by the Echoes, who come first in the table.
  one = match_of(:skeptics, :hotheads)
  var two = copy one
  two.players.left = built_in(:echoes)
  two.players.right = built_in(:scouts)
  expect ranking([one, two])
    == [:echoes, :skeptics, :scouts, :hotheads, :bluffers, :stragglers, :commuters, :gentlefolk]
}
