// How a built-in brood decides what to do. A `View` is all that it has to go on, so keep the birds'
// appetite and the other brood's counts out of this module.
import random
import ./brood { brood_size }
import ./decision { Move, Reason, View }
import ./turns { opening_turns, turns_per_night }

// This many footsteps in one turn sound like a rush.
const rush_footsteps = 12

pub table Strategy | title: Str   | motto: Str {
  scouts           | "Scouts"     | "send up a few, and follow if any live"
  echoes           | "Echoes"     | "rush when the other side rushes"
  bluffers         | "Bluffers"   | "feint, and wait for somebody to believe it"
  stragglers       | "Stragglers" | "hold until the last minute"
  hotheads         | "Hotheads"   | "all go early, whatever they hear"
  commuters        | "Commuters"  | "leave in even batches until dawn"
  skeptics         | "Skeptics"   | "hear a rush, and send someone to check"
  gentlefolk       | "Gentlefolk" | "wait until the others have all gone"
}

// A built-in brood's habits for one night, which are the same in each of its matches.
pub data BuiltIn {
  strategy: Strategy,
  cue: Cue,      // when it starts on its plan
  nerve: Nerve,  // when it gives up waiting for the other side
  party: Party,  // how many it sends as scouts
}

type Cue = Int where opening_turns <= it <= 7
type Nerve = Int where 8 <= it <= 10
type Party = Int where 3 <= it <= 6

pub fn BuiltIn.draw(strategy: Strategy, edit rng: random.Rng) -> BuiltIn {
  BuiltIn {
    strategy,
    cue: rng.between(opening_turns, 7),
    nerve: rng.between(8, 10),
    party: rng.between(3, 6),
  }
}

fn has_heard_rush(view: View) -> Bool {
  view.heard.last() is some(count) and count >= rush_footsteps
}

// Whether the footsteps that it has heard are enough to send the whole brood out.
fn BuiltIn.is_startled(self, view: View) -> Bool {
  match @strategy {
    :echoes | :bluffers => has_heard_rush(view)
    :gentlefolk => view.heard.sum(count => Int(count)) >= brood_size
    else => false
  }
}

pub fn BuiltIn.reason(self, view: View) -> Reason {
  if view.heard.size == turns_per_night - 1 { return :last_turn }
  if view.own.safe > 0 { return :survivor }
  if @is_startled(view) { :footsteps } else { :nerve }
}

pub fn BuiltIn.choose(self, view: View) -> Move {
  // A move takes at least one cicada, and only those that are still buried.
  claim result is :wait or 1 <= result.footsteps() <= view.own.buried
  claim if view.heard.size < opening_turns { result is :wait }

  // Only the Gentlefolk can miss the dawn.
  claim if view.heard.size == 11 and view.own.buried > 0 and @strategy is not :gentlefolk {
    result == :send(view.own.buried)
  }

  claim never panics

  turn = view.heard.size
  buried = view.own.buried
  if turn < opening_turns or buried == 0 { return :wait }

  rush = Move.send(buried)
  scout = Move.send(min(@party, buried))
  is_last_turn = turn == turns_per_night - 1
  has_lost_nerve = turn >= @nerve
  has_survivors = view.own.safe > 0
  is_startled = @is_startled(view)

  match @strategy {
    :scouts if has_survivors or is_last_turn => rush
    :scouts if turn >= @cue => scout
    :echoes if is_startled or has_lost_nerve => rush
    :bluffers if is_startled or has_lost_nerve => rush
    :bluffers if turn == @cue => :feint(buried.ceil_div(2))
    :bluffers if turn == @cue + 2 => :feint(buried)
    :stragglers if is_last_turn => rush
    :hotheads if turn >= @cue => rush
    :commuters if turn >= @cue => :send(buried.ceil_div(turns_per_night - turn))
    :skeptics if has_survivors or has_lost_nerve => rush
    :skeptics if has_heard_rush(view) => scout
    :gentlefolk if is_startled => rush
    else => :wait
  }
}
