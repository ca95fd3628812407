// Broods and matches for the tests to share.
import random
import ./brood { Brood, Count }
import ./field { Appetite }
import ./sides { Pair }
import ./standoff { Match }
import ./strategy { Player, Strategy }

pub data Fixture { players: Pair<Player>, appetite: Appetite, seed: Int }

pub fn Fixture.play(self) -> Match {
  var rng = random.new(@seed)
  standoff.play(@players, @appetite, edit rng)
}

// Both broods have their cue in turn 3, lose their nerve in turn 9 and send 4 scouts at a time.
pub fn match_of(left: Strategy, right: Strategy, appetite: Appetite = 20) -> Match {
  player = Player { strategy: left, cue: 3, nerve: 9, party: 4 }
  players = Pair { left: player, right: Player { ..player, strategy: right } }
  Fixture { players, appetite, seed: 0 }.play()
}

pub fn brood_after(eaten: Count, safe: Count) -> Brood {
  var own = Brood()
  own.emerge(eaten + safe)
  for _ in 0..eaten { own.lose_one() }
  for _ in 0..safe { own.perch_one() }
  own
}
