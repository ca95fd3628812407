// Finds the match that a user asks for with --film FIRST,SECOND.
import ./player { Player }
import ./standoff { Match }
import ./tournament { Tournament }

pub type Refusal =
  | not_two_names(Text)
  | unknown(Text)
  | both_unknown(Text, Text)
  | named_twice(Text)

pub Refusal is Shown {
  fn text(self) -> LogLine {
    match self {
      :not_two_names(value) => "--film needs two names with a comma between them, but got {value}"
      :unknown(name) => "--film names a brood that isn't playing: {name}"
      :both_unknown(first, second) =>
        "--film names broods that aren't playing: {first} and {second}"
      :named_twice(name) => "--film names the {name} twice, and a brood never plays itself"
    }
  }
}

pub fn find(night: Tournament, value: Str) -> Match {
  // It's one of the night's matches, between the two broods named, with the first on the left.
  claim if succeeds {
    are_named(result.players.left, result.players.right, value)
      and tournament.was_played(result, night.matches)
  }

  // No brood meets itself.
  claim if succeeds { result.players.left != result.players.right }

  // Any two of the night's broods may be named, in either order.
  claim if fails {
    every left in night.players {
      every right in night.players {
        not are_named(left, right, value) or left.title().equals_no_case_ascii(right.title())
      }
    }
  }

  (first, second) = split_names(value) else fail Refusal.not_two_names(value)
  match (player_named(night, first), player_named(night, second)) {
    (some(left), some(right)) if left == right => fail Refusal.named_twice(left.title())
    (some(left), some(right)) => night.match_between(left, right)
    (none, some(_)) => fail Refusal.unknown(first)
    (some(_), none) => fail Refusal.unknown(second)
    (none, none) => fail Refusal.both_unknown(first, second)
  }
}

// Whether the value is two names with a comma between them, and they're these broods', in order.
spec fn are_named(left: Player, right: Player, value: Str) -> Bool {
  value.cut(',') is (first, some(second))
    and not (first.is_blank() or second.is_blank() or second.has(','))
    and left.title().equals_no_case_ascii(first.trim())
    and right.title().equals_no_case_ascii(second.trim())
}

fn split_names(value: Str) -> (Str, Str)? {
  (before, some(after)) = value.cut(',') else return none
  if before.is_blank() or after.is_blank() or after.has(',') { return none }
  (before.trim(), after.trim())
}

fn player_named(night: Tournament, name: Str) -> Player? {
  night.players.first_where(it => it.title().equals_no_case_ascii(name))
}
