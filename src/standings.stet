// Adds up each brood's matches, and ranks the broods.
import ./field { Field }
import ./player { Player }
import ./sides { Side }
import ./standoff { Match }

// One brood's totals over all of its matches. `entry` is its place in the list of players.
pub data Standing {
  player: Player,
  entry: Int,
  points: Int = 0,
  won: Int = 0,
  drawn: Int = 0,
  lost: Int = 0,
  safe: Int = 0,
  eaten: Int = 0,
  buried: Int = 0,
}

fn Standing.add(edit self, played: Match, side: Side) {
  counts = played.at_dawn.broods.of(side)
  @points += played.at_dawn.points.of(side)
  @safe += counts.safe
  @eaten += counts.eaten
  @buried += counts.buried
  match played.winner() {
    none => @drawn += 1
    some(winner) if winner == side => @won += 1
    some(_) => @lost += 1
  }
}

// Adds up some amount at dawn over a brood's matches, whichever side it was on.
spec fn total(matches: [Match], brood: Player, amount: fn(Field, Side) -> Int) -> Int {
  matches.sum(it => {
    on_left = if it.players.left == brood { amount(it.at_dawn, :left) } else { 0 }
    on_right = if it.players.right == brood { amount(it.at_dawn, :right) } else { 0 }
    on_left + on_right
  })
}

spec fn lead(end: Field, side: Side) -> Int { end.points.of(side) - end.points.of(side.other()) }

spec fn adds_up(row: Standing, matches: [Match]) -> Bool {
  brood = row.player
  row.points == total(matches, brood, (end, side) => end.points.of(side))
    and row.won == total(matches, brood, (end, side) => Int(lead(end, side) > 0))
    and row.drawn == total(matches, brood, (end, side) => Int(lead(end, side) == 0))
    and row.lost == total(matches, brood, (end, side) => Int(lead(end, side) < 0))
    and row.safe == total(matches, brood, (end, side) => end.broods.of(side).safe)
    and row.eaten == total(matches, brood, (end, side) => end.broods.of(side).eaten)
    and row.buried == total(matches, brood, (end, side) => end.broods.of(side).buried)
}

spec fn ranks_above(a: Standing, b: Standing) -> Bool {
  if a.points != b.points { return a.points > b.points }
  if a.won != b.won { return a.won > b.won }
  a.entry < b.entry
}

fn standing_of(player: Player, entry: Int, matches: [Match]) -> Standing {
  claim result.player == player and result.entry == entry and adds_up(result, matches)

  var row = Standing { player, entry }
  for index, played in matches {
    invariant row.player == player and row.entry == entry and adds_up(row, matches[..index])

    for side in Side.all {
      if played.players.of(side) == player { row.add(played, side) }
    }
  }

  row
}

// Ranked by points, then by matches won, and then in the order of `players`.
pub fn rank(players: [Player], matches: [Match]) -> List<Standing> {
  claim result.size == players.size
  claim every entry in 0..players.size { result.count(row => row.entry == entry) == 1 }
  claim every row in result {
    players.get(row.entry) == row.player and adds_up(row, matches)
  }

  claim every later in 0..result.size {
    every earlier in 0..later { ranks_above(result[earlier], result[later]) }
  }

  rows = List.filled_by(players.size, entry => standing_of(players[entry], entry, matches))
  rows.sorted_by(row => (-row.points, -row.won))
}
