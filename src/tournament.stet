// Plays every pairing of the night's broods.
import random
import ./entrant { Entrant }
import ./field { Appetite, Field }
import ./player { Player }
import ./rules
import ./sides { Pair }
import ./standoff { Match }
import ./strategy { BuiltIn, Strategy }

// There's a built-in brood for each row of the `Strategy` table, and a match for each two of them.
const built_in_broods = 8
const built_in_matches = 28

// Two names are hashed as the digits of a number in this base, the first prime above any ASCII
// byte. Another base would be as fair, but would change the luck of every entered brood.
const name_hash_base = 131

// Every match has the same birds, so that no brood is luckier with them than another.
pub data Tournament { appetite: Appetite, players: List<Player>, matches: List<Match> }

// The built-in broods play each other first. Then each entered brood plays them, and those that
// were entered after it.
pub fn play(seed: Int, entrants: [Entrant] = []) -> Tournament {
  require every a, one in entrants {
    every b, other in entrants { a == b or one.name != other.name }
  }

  // The entered broods follow the built-in ones, in order.
  spec alone = play_built_in(seed)
  claim result.players.size == built_in_broods + entrants.size
  claim result.players[..built_in_broods] == alone.players
  claim every at, entrant in entrants { result.players[built_in_broods + at] == :entered(entrant) }
  claim every played in result.matches { is_cast_from(played, result.players) }

  // Every two broods meet once, and none meets itself.
  claim every a, one in result.players {
    every b, other in result.players { meetings(result.matches, one, other) == Int(a != b) }
  }

  // Every match is played by the rules, against the same birds.
  claim every played in result.matches { is_fair(played, result.appetite) }

  // No match depends on who else was entered. The built-in broods' are as they are with nobody
  // entered, and each of the rest is decided by its two broods and the seed.
  claim result.appetite == alone.appetite
  claim result.matches.size >= built_in_matches
    and result.matches[..built_in_matches] == alone.matches
  claim if entrants.is_empty() { result.matches.size == built_in_matches }
  claim every played in result.matches[built_in_matches..] {
    is_challenge(played, alone.appetite, seed)
  }

  claim never panics

  night = play_built_in(seed)
  appetite = night.appetite
  players = night.players + entrants.map(entrant => Player.entered(entrant))

  var matches = night.matches
  for index in built_in_broods..players.size {
    invariant every a, one in players {
      every b, other in players {
        meetings(matches, one, other) == Int(has_met(a, b, index, 0))
      }
    }

    for at, right in players {
      invariant every played in matches[built_in_matches..] { is_challenge(played, appetite, seed) }

      // The prover can find this for itself, but only by a long search.
      invariant every played in matches {
        is_fair(played, appetite) and is_cast_from(played, players)
      }

      invariant every a, one in players {
        every b, other in players {
          meetings(matches, one, other) == Int(has_met(a, b, index, at))
        }
      }

      if at < built_in_broods or at > index {
        matches.push(challenge(Pair { left: players[index], right }, appetite, seed))
      }
    }
  }

  Tournament { appetite, players, matches }
}

// Whether the broods at `a` and `b` have met, once the one at `index` has played its matches on the
// left against those before `next`.
spec fn has_met(a: Int, b: Int, index: Int, next: Int) -> Bool {
  // An entered brood plays on the left of a built-in one. Otherwise the earlier brood does.
  (first, second) = (min(a, b), max(a, b))
  (left, right) = if first < built_in_broods <= second { (second, first) } else { (first, second) }
  a != b and (left < index or (left == index and right < next))
}

spec fn is_challenge(played: Match, appetite: Appetite, seed: Int) -> Bool {
  played.players.left is :entered(_) and played == challenge(played.players, appetite, seed)
}

// A match with an entered brood has a generator of its own, chosen by the two names. If it shared
// one, its luck would depend on how many cicadas had come out in other broods' matches.
fn challenge(players: Pair<Player>, appetite: Appetite, seed: Int) -> Match {
  claim result.players == players and is_fair(result, appetite)
  claim never panics

  var stream = 0
  for byte in concat([players.left.title(), " ", players.right.title()]) {
    stream = stream *% name_hash_base +% Int(byte)
  }

  var rng = random.stream(seed, stream)
  standoff.play(players, appetite, edit rng)
}

fn play_built_in(seed: Int) -> Tournament {
  // Each strategy has one brood, which has the same habits in all of its matches.
  claim are_built_in(result.players) and result.players.size == built_in_broods
  claim every played in result.matches { is_cast_from(played, result.players) }

  // Every two broods meet once, and none meets itself.
  claim every a, one in result.players {
    every b, other in result.players { meetings(result.matches, one, other) == Int(a != b) }
  }

  claim result.matches.size == built_in_matches

  // Every match is played by the rules, against the same birds.
  claim 16 <= result.appetite <= 24
  claim every played in result.matches { is_fair(played, result.appetite) }

  claim never panics

  var rng = random.new(seed)

  // Near half a brood, going first costs about as much as the best branches are worth.
  appetite = rng.between(16, 24)

  var players = List<Player>()
  for index, strategy in Strategy.all {
    invariant players.size == index and are_built_in(players)

    players.push(:built_in(BuiltIn.draw(strategy, edit rng)))
  }

  var matches = List<Match>()
  for index, left in players {
    // The broods before this one have added 7, 6, 5… matches.
    invariant matches.size * 2 == index * (15 - index)
    invariant every a, one in players {
      every b, other in players {
        meetings(matches, one, other) == Int(has_met(a, b, index, 0))
      }
    }

    for at in index + 1..players.size {
      invariant matches.size * 2 == index * (15 - index) + (at - index - 1) * 2
      invariant every played in matches {
        is_fair(played, appetite) and is_cast_from(played, players)
      }

      invariant every a, one in players {
        every b, other in players {
          meetings(matches, one, other) == Int(has_met(a, b, index, at))
        }
      }

      matches.push(standoff.play(Pair { left: copy left, right: players[at] }, appetite, edit rng))
    }
  }

  Tournament { appetite, players, matches }
}

// Whether these are built-in broods, in the order of the `Strategy` table.
spec fn are_built_in(players: [Player]) -> Bool {
  every at, player in players { player is :built_in(brood) and Int(brood.strategy) == at }
}

spec fn meetings(matches: [Match], a: Player, b: Player) -> Int {
  matches.count(it => {
    pair = (it.players.left, it.players.right)
    pair == (a, b) or pair == (b, a)
  })
}

spec fn is_fair(played: Match, appetite: Appetite) -> Bool {
  played.at_dawn.appetite == appetite
    and rules.is_true_record(played)
    and rules.are_chosen_blind(played.rounds, played.players, Field(appetite))
}

spec fn is_cast_from(played: Match, players: [Player]) -> Bool {
  players.has(played.players.left) and players.has(played.players.right)
}

// The matches that have an entered brood, which is always on the left.
pub fn Tournament.challenges(self) -> List<Match> {
  @matches.filter(it => it.players.left is :entered(_))
}
