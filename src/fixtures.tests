// Broods and matches for the tests to share.
import random
import ./brood { Brood, Count }
import ./brood_file
import ./entrant { Entrant }
import ./field { Appetite }
import ./player { Player }
import ./sides { Pair }
import ./standoff { Match }
import ./strategy { BuiltIn, Strategy }

pub data Fixture { players: Pair<BuiltIn>, appetite: Appetite, seed: Int }

pub fn Fixture.play(self) -> Match {
  var rng = random.new(@seed)
  standoff.play(
    Pair { left: Player.built_in(@players.left), right: Player.built_in(@players.right) },
    @appetite,
    edit rng,
  )
}

// It has its cue in turn 3, loses its nerve in turn 9 and sends 4 scouts at a time.
pub fn built_in(strategy: Strategy) -> Player {
  :built_in(BuiltIn { strategy, cue: 3, nerve: 9, party: 4 })
}

pub fn match_between(left: Player, right: Player, appetite: Appetite = 20) -> Match {
  var rng = random.new(0)
  standoff.play(Pair { left, right }, appetite, edit rng)
}

pub fn match_of(left: Strategy, right: Strategy, appetite: Appetite = 20) -> Match {
  match_between(built_in(left), built_in(right), appetite)
}

pub fn brood_after(eaten: Count, safe: Count) -> Brood {
  var own = Brood()
  own.emerge(eaten + safe)
  for _ in 0..eaten { own.lose_one() }
  for _ in 0..safe { own.perch_one() }
  own
}

// The rules are as in a file, with semicolons for line ends.
pub fn enter(name: Str, rules: Str = "") -> Entrant {
  file = "brood {name}: trust us\n{rules.replace(";", "\n")}"
  brood_file.parse(file)[0] catch refusal { panic("{refusal}") }
}
