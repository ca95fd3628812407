// Finds the match to film: the night's feature, or the one that a user asks for with --film.
import ./player { Player }
import ./rules
import ./standoff { Match }
import ./tournament { Tournament }

// The feature is filmed by default. It's the closest match with an entered brood, or the closest of
// all if nobody was entered.
pub fn feature(night: Tournament) -> Match {
  spec entered = night.matches.filter(it => it.players.left is :entered(_))
  claim result == if entered.size == 0 { closest(night.matches) } else { closest(entered) }

  challenges = night.challenges()
  if challenges.is_empty() { closest(night.matches) } else { closest(challenges) }
}

// Of equally close matches, the one with fewer still turns makes the better film.
pub fn closest(matches: [Match]) -> Match {
  require matches.size > 0
  claim matches.has(result)
  claim every other in matches { gap(result) <= gap(other) }

  // It beats every match before it, and no match after it beats it.
  claim any at, chosen in matches {
    chosen == result
      and every other in matches[..at] { is_better_film(chosen, other) }
      and every other in matches[at..] { not is_better_film(other, chosen) }
  }

  matches.min_by(it => (it.margin(), it.rounds.count(round => round.is_still())))
    else panic("there's at least one match")
}

spec fn gap(played: Match) -> Int {
  points = played.at_dawn.points
  max(points.left, points.right) - min(points.left, points.right)
}

spec fn still_turns(played: Match) -> Int {
  played.rounds.count(round => round.moves.left is :wait and round.moves.right is :wait)
}

spec fn is_better_film(a: Match, b: Match) -> Bool {
  if gap(a) != gap(b) { gap(a) < gap(b) } else { still_turns(a) < still_turns(b) }
}

// What's wrong with the value of --film.
pub type Refusal =
  | not_two_names(Text)
  | unknown(Text)
  | both_unknown(Text, Text)
  | named_twice(Text)

pub Refusal is Shown {
  fn text(self) -> LogLine {
    match self {
      :not_two_names(value) => "--film needs two names with a comma between them, but got {value}"
      :unknown(name) => "--film names a brood that isn't playing: {name}"
      :both_unknown(first, second) =>
        "--film names broods that aren't playing: {first} and {second}"
      :named_twice(name) => "--film names the {name} twice, and a brood never plays itself"
    }
  }
}

// The match that --film FIRST,SECOND names.
pub fn find(night: Tournament, value: Str) -> Match {
  // It's one of the night's matches, between the two broods named, with the first on the left.
  claim if succeeds {
    are_named(result.players.left, result.players.right, value)
      and was_played(result, night.matches)
  }

  // No brood meets itself.
  claim if succeeds { result.players.left != result.players.right }

  // Any two of the night's broods may be named, in either order.
  claim if fails {
    every left in night.players {
      every right in night.players {
        not are_named(left, right, value) or left.title().equals_no_case_ascii(right.title())
      }
    }
  }

  (first, second) = split_names(value) else fail Refusal.not_two_names(value)
  match (player_named(night, first), player_named(night, second)) {
    (some(left), some(right)) if left == right => fail Refusal.named_twice(left.title())
    (some(left), some(right)) => match_between(night, left, right)
    (none, some(_)) => fail Refusal.unknown(first)
    (some(_), none) => fail Refusal.unknown(second)
    (none, none) => fail Refusal.both_unknown(first, second)
  }
}

// Whether the value is two names with a comma between them, and they're these broods', in order.
spec fn are_named(left: Player, right: Player, value: Str) -> Bool {
  value.cut(',') is (first, some(second))
    and not (first.is_blank() or second.is_blank() or second.has(','))
    and left.title().equals_no_case_ascii(first.trim())
    and right.title().equals_no_case_ascii(second.trim())
}

fn split_names(value: Str) -> (Str, Str)? {
  (before, some(after)) = value.cut(',') else return none
  if before.is_blank() or after.is_blank() or after.has(',') { return none }
  (before.trim(), after.trim())
}

fn player_named(night: Tournament, name: Str) -> Player? {
  night.players.first_where(it => it.title().equals_no_case_ascii(name))
}

// The match that these two broods played, whichever sides they had, with each on the side given.
fn match_between(night: Tournament, left: Player, right: Player) -> Match {
  claim result.players.left == left and result.players.right == right
  claim was_played(result, night.matches)

  for played in night.matches {
    if played.players.left == left and played.players.right == right { return played }
    if played.players.left == right and played.players.right == left { return played.mirrored() }
  }

  panic("every two broods meet")
}

// Whether this is one of the matches, either way round.
spec fn was_played(shown: Match, matches: [Match]) -> Bool {
  any played in matches { shown == played or rules.is_mirror(shown, played) }
}
