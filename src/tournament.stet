// Plays every pairing of the night's broods.
import random
import ./entrant { Entrant }
import ./field { Appetite, Field }
import ./player { Player }
import ./rules
import ./sides { Pair }
import ./standoff { Match }
import ./strategy { BuiltIn, Strategy }

// Every match has the same birds, so that no brood is luckier with them than another.
pub data Tournament { appetite: Appetite, players: List<Player>, matches: List<Match> }

// The built-in broods play each other first. Then each entered brood plays them, and those that
// were entered after it.
pub fn play(seed: Int, entrants: [Entrant] = []) -> Tournament {
  require every a, one in entrants {
    every b, other in entrants { a == b or one.name != other.name }
  }

  // The entered broods follow the built-in ones, in order.
  spec alone = play_built_in(seed)
  claim result.players.size == 8 + entrants.size and result.players[..8] == alone.players
  claim every at, entrant in entrants { result.players[8 + at] == :entered(entrant) }
  claim every played in result.matches { is_cast_from(played, result.players) }

  // Every two broods meet once, and none meets itself.
  claim every a, one in result.players {
    every b, other in result.players { meetings(result.matches, one, other) == Int(a != b) }
  }

  // Every match is played by the rules, against the same birds.
  claim every played in result.matches { is_fair(played, result.appetite) }

  // No match depends on who else was entered. The built-in broods' are as they are with nobody
  // entered, and each of the rest is decided by its two broods and the seed.
  claim result.appetite == alone.appetite
  claim result.matches.size >= 28 and result.matches[..28] == alone.matches
  claim if entrants.is_empty() { result.matches.size == 28 }
  claim every played in result.matches[28..] { is_challenge(played, alone.appetite, seed) }

  claim never panics

  night = play_built_in(seed)
  appetite = night.appetite
  built_in_count = night.players.size
  players = night.players + entrants.map(entrant => Player.entered(entrant))

  var matches = night.matches
  for index, left in players[built_in_count..] {
    invariant every a, one in players {
      every b, other in players {
        meetings(matches, one, other) == Int(has_met(a, b, 8 + index, 0))
      }
    }

    for at, right in players {
      invariant every played in matches[28..] { is_challenge(played, appetite, seed) }
      invariant every played in matches {
        is_fair(played, appetite) and is_cast_from(played, players)
      }

      invariant every a, one in players {
        every b, other in players {
          meetings(matches, one, other) == Int(has_met(a, b, 8 + index, at))
        }
      }

      if at < built_in_count or at > built_in_count + index {
        matches.push(challenge(Pair { left: copy left, right }, appetite, seed))
      }
    }
  }

  Tournament { appetite, players, matches }
}

// Whether two broods have met, once the entered brood at `index` has played those before `next`.
spec fn has_met(a: Int, b: Int, index: Int, next: Int) -> Bool {
  (first, second) = (min(a, b), max(a, b))
  (left, right) = if first < 8 { (second, first) } else { (first, second) }
  a != b and (left < index or (left == index and right < next))
}

spec fn is_challenge(played: Match, appetite: Appetite, seed: Int) -> Bool {
  played.players.left is :entered(_) and played == challenge(played.players, appetite, seed)
}

// A match with an entered brood has a generator of its own, chosen by the two names. If it shared
// one, its luck would depend on how many cicadas had come out in other broods' matches.
fn challenge(players: Pair<Player>, appetite: Appetite, seed: Int) -> Match {
  claim result.players == players and is_fair(result, appetite)
  claim never panics

  var stream = 0
  for byte in concat([players.left.title(), " ", players.right.title()]) {
    stream = stream *% 131 +% Int(byte)
  }

  var rng = random.stream(seed, stream)
  standoff.play(players, appetite, edit rng)
}

fn play_built_in(seed: Int) -> Tournament {
  // Each strategy has one brood, which has the same habits in all of its matches.
  claim are_built_in(result.players) and result.players.size == 8
  claim every played in result.matches { is_cast_from(played, result.players) }

  // Every two broods meet once, and none meets itself.
  claim every a, one in result.players {
    every b, other in result.players { meetings(result.matches, one, other) == Int(a != b) }
  }

  claim result.matches.size == 28

  // Every match is played by the rules, against the same birds.
  claim 16 <= result.appetite <= 24
  claim every played in result.matches { is_fair(played, result.appetite) }

  claim never panics

  var rng = random.new(seed)

  // Near half a brood, going first costs about as much as the best branches are worth.
  appetite = rng.between(16, 24)

  var players = List<Player>()
  for index, strategy in Strategy.all {
    invariant players.size == index and are_built_in(players)

    players.push(:built_in(BuiltIn.draw(strategy, edit rng)))
  }

  var matches = List<Match>()
  for index, left in players {
    // The broods before this one have added 7, 6, 5… matches.
    invariant matches.size * 2 == index * (15 - index)
    invariant every a, one in players {
      every b, other in players {
        meetings(matches, one, other) == Int(is_done(a, b, index, 0))
      }
    }

    for done, right in players[index + 1..] {
      invariant matches.size * 2 == index * (15 - index) + done * 2
      invariant every played in matches {
        is_fair(played, appetite) and is_cast_from(played, players)
      }

      invariant every a, one in players {
        every b, other in players {
          meetings(matches, one, other) == Int(is_done(a, b, index, done))
        }
      }

      matches.push(standoff.play(Pair { left: copy left, right }, appetite, edit rng))
    }
  }

  Tournament { appetite, players, matches }
}

// Whether these are built-in broods, in the order of the `Strategy` table.
spec fn are_built_in(players: [Player]) -> Bool {
  every at, player in players { player is :built_in(brood) and Int(brood.strategy) == at }
}

spec fn meetings(matches: [Match], a: Player, b: Player) -> Int {
  matches.count(it => {
    pair = (it.players.left, it.players.right)
    pair == (a, b) or pair == (b, a)
  })
}

// Whether two broods have met, once the brood at `index` has played `done` of those after it.
spec fn is_done(a: Int, b: Int, index: Int, done: Int) -> Bool {
  first = min(a, b)
  a != b and (first < index or (first == index and max(a, b) <= index + done))
}

spec fn is_fair(played: Match, appetite: Appetite) -> Bool {
  played.at_dawn.appetite == appetite
    and rules.is_true_record(played)
    and rules.are_chosen_blind(played.rounds, played.players, Field(appetite))
}

spec fn is_cast_from(played: Match, players: [Player]) -> Bool {
  players.has(played.players.left) and players.has(played.players.right)
}

// The matches that have an entered brood, which is always on the left.
pub fn Tournament.challenges(self) -> List<Match> {
  @matches.filter(it => it.players.left is :entered(_))
}
