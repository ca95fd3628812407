// Plays every pairing, ranks the broods and picks the closest match.
import random
import ./field { Appetite, Field }
import ./rules
import ./sides { Pair, Side }
import ./standoff { Match }
import ./strategy { Player, Strategy }

// Every match has the same birds, so that no brood is luckier with them than another.
pub data Tournament { appetite: Appetite, matches: List<Match> }

pub fn play(seed: Int) -> Tournament {
  // Every two broods meet once, and none meets itself.
  claim every a: Strategy {
    every b: Strategy { meetings(result.matches, a, b) == Int(a != b) }
  }

  claim result.matches.size == 28

  // Every match is played by the rules, against the same birds.
  claim 16 <= result.appetite <= 24
  claim every played in result.matches { is_fair(played, result.appetite) }

  // A brood has the same habits in all of its matches.
  claim any players: List<Player> {
    every played in result.matches { is_cast_from(played, players) }
  }

  claim never panics

  var rng = random.new(seed)

  // Near half a brood, going first costs about as much as the best branches are worth.
  appetite = rng.between(16, 24)

  var players = List<Player>()
  for index, strategy in Strategy.all {
    invariant players.size == index and every at, player in players { Int(player.strategy) == at }

    players.push(Player.draw(strategy, edit rng))
  }

  var matches = List<Match>()
  for index, left in players {
    // The broods before this one have added 7, 6, 5… matches.
    invariant matches.size * 2 == index * (15 - index)
    invariant every a: Strategy {
      every b: Strategy { meetings(matches, a, b) == Int(is_done(a, b, index, 0)) }
    }

    for done, right in players[index + 1..] {
      invariant matches.size * 2 == index * (15 - index) + done * 2
      invariant every played in matches {
        is_fair(played, appetite) and is_cast_from(played, players)
      }

      invariant every a: Strategy {
        every b: Strategy { meetings(matches, a, b) == Int(is_done(a, b, index, done)) }
      }

      matches.push(standoff.play(Pair { left, right }, appetite, edit rng))
    }
  }

  Tournament { appetite, matches }
}

spec fn meetings(matches: [Match], a: Strategy, b: Strategy) -> Int {
  matches.count(it => {
    pair = (it.players.left.strategy, it.players.right.strategy)
    pair == (a, b) or pair == (b, a)
  })
}

// Whether two broods have met, once the brood at `index` has played `done` of those after it.
spec fn is_done(a: Strategy, b: Strategy, index: Int, done: Int) -> Bool {
  first = min(Int(a), Int(b))
  a != b and (first < index or (first == index and max(Int(a), Int(b)) <= index + done))
}

spec fn is_fair(played: Match, appetite: Appetite) -> Bool {
  played.at_dawn.appetite == appetite
    and rules.is_true_record(played)
    and rules.are_chosen_blind(played.rounds, played.players, Field(appetite))
}

spec fn is_cast_from(played: Match, players: [Player]) -> Bool {
  every side: Side {
    players.get(Int(played.players.of(side).strategy)) == played.players.of(side)
  }
}

// Of equally close matches, the one with fewer still turns makes the better film.
pub fn closest(matches: [Match]) -> Match {
  require matches.size > 0
  claim matches.has(result)
  claim every other in matches { gap(result) <= gap(other) }

  // It beats every match before it, and no match after it beats it.
  claim any at, chosen in matches {
    chosen == result
      and every other in matches[..at] { is_better_film(chosen, other) }
      and every other in matches[at..] { not is_better_film(other, chosen) }
  }

  matches.min_by(it => (it.margin(), it.rounds.count(round => round.is_still())))
    else panic("there's at least one match")
}

spec fn gap(played: Match) -> Int {
  points = played.at_dawn.points
  max(points.left, points.right) - min(points.left, points.right)
}

spec fn still_turns(played: Match) -> Int {
  played.rounds.count(round => round.moves.left is :wait and round.moves.right is :wait)
}

spec fn is_better_film(a: Match, b: Match) -> Bool {
  if gap(a) != gap(b) { gap(a) < gap(b) } else { still_turns(a) < still_turns(b) }
}

// One brood's totals over all of its matches.
pub data Standing {
  strategy: Strategy,
  points: Int = 0,
  won: Int = 0,
  drawn: Int = 0,
  lost: Int = 0,
  safe: Int = 0,
  eaten: Int = 0,
  buried: Int = 0,
}

fn Standing.add(edit self, played: Match, side: Side) {
  counts = played.at_dawn.broods.of(side)
  @points += played.at_dawn.points.of(side)
  @safe += counts.safe
  @eaten += counts.eaten
  @buried += counts.buried
  match played.winner() {
    none => @drawn += 1
    some(winner) if winner == side => @won += 1
    some(_) => @lost += 1
  }
}

// Adds up some amount at dawn over a brood's matches, whichever side it was on.
spec fn total(matches: [Match], brood: Strategy, amount: fn(Field, Side) -> Int) -> Int {
  matches.sum(it => {
    on_left = if it.players.left.strategy == brood { amount(it.at_dawn, :left) } else { 0 }
    on_right = if it.players.right.strategy == brood { amount(it.at_dawn, :right) } else { 0 }
    on_left + on_right
  })
}

spec fn lead(end: Field, side: Side) -> Int { end.points.of(side) - end.points.of(side.other()) }

spec fn adds_up(row: Standing, matches: [Match]) -> Bool {
  brood = row.strategy
  row.points == total(matches, brood, (end, side) => end.points.of(side))
    and row.won == total(matches, brood, (end, side) => Int(lead(end, side) > 0))
    and row.drawn == total(matches, brood, (end, side) => Int(lead(end, side) == 0))
    and row.lost == total(matches, brood, (end, side) => Int(lead(end, side) < 0))
    and row.safe == total(matches, brood, (end, side) => end.broods.of(side).safe)
    and row.eaten == total(matches, brood, (end, side) => end.broods.of(side).eaten)
    and row.buried == total(matches, brood, (end, side) => end.broods.of(side).buried)
}

spec fn ranks_above(a: Standing, b: Standing) -> Bool {
  if a.points != b.points { return a.points > b.points }
  if a.won != b.won { return a.won > b.won }
  Int(a.strategy) < Int(b.strategy)
}

// Ranked by points, then by matches won, and then in the order of the `Strategy` table.
pub fn standings(matches: [Match]) -> List<Standing> {
  claim every strategy: Strategy { result.count(row => row.strategy == strategy) == 1 }
  claim every row in result { adds_up(row, matches) }
  claim every later in 0..result.size {
    every earlier in 0..later { ranks_above(result[earlier], result[later]) }
  }

  var rows = Strategy.all.map(strategy => Standing { strategy })
  for index, played in matches {
    invariant rows.size == Strategy.all.size
    invariant every at, row in rows { Int(row.strategy) == at and adds_up(row, matches[..index]) }

    for side in Side.all {
      rows[Int(played.players.of(side).strategy)].add(played, side)
    }
  }

  rows.sorted_by(row => (-row.points, -row.won))
}
