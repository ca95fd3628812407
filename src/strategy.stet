// How a built-in brood decides what to do. A `View` is all that it has to go on, so keep the birds'
// appetite and the other brood's counts out of this module.
import random
import ./brood { Brood, Count, brood_size }

// A turn is half an hour. The first begins at midnight, and dawn follows the last.
pub const turns_per_night = 12

// Nobody wants to be first out, so every night opens with this many turns of stillness.
pub const opening_turns = 2

// This many footsteps in one turn sound like a rush.
const rush_footsteps = 12

pub type Turn = Int where 0 <= it < turns_per_night

// In a feint, cicadas stamp just under the surface. It sounds like leaving, but they stay buried.
pub type Move = wait | feint(Count) | send(Count)

pub fn Move.footsteps(self) -> Count {
  match self {
    :wait => 0
    :feint(count) | :send(count) => count
  }
}

pub fn Move.sent(self) -> Count {
  if self is :send(count) { count } else { 0 }
}

// `heard` has the other brood's footsteps in each turn that's over.
pub data View { own: Brood, heard: List<Count> } where heard.size < turns_per_night

pub table Strategy | title: Str   | motto: Str {
  scouts           | "Scouts"     | "send up a few, and follow if any live"
  echoes           | "Echoes"     | "rush when the other side rushes"
  bluffers         | "Bluffers"   | "feint, and wait for somebody to believe it"
  stragglers       | "Stragglers" | "hold until the last minute"
  hotheads         | "Hotheads"   | "all go early, whatever they hear"
  commuters        | "Commuters"  | "leave in even batches until dawn"
  skeptics         | "Skeptics"   | "hear a rush, and send someone to check"
  gentlefolk       | "Gentlefolk" | "wait until the others have all gone"
}

// A built-in brood's habits for one night, which are the same in each of its matches.
pub data BuiltIn {
  strategy: Strategy,
  cue: Cue,      // when it starts on its plan
  nerve: Nerve,  // when it gives up waiting for the other side
  party: Party,  // how many it sends as scouts
}

type Cue = Int where opening_turns <= it <= 7
type Nerve = Int where 8 <= it <= 10
type Party = Int where 3 <= it <= 6

pub fn BuiltIn.draw(strategy: Strategy, edit rng: random.Rng) -> BuiltIn {
  BuiltIn {
    strategy,
    cue: rng.between(opening_turns, 7),
    nerve: rng.between(8, 10),
    party: rng.between(3, 6),
  }
}

fn View.has_heard_rush(self) -> Bool { @heard.last() is some(count) and count >= rush_footsteps }

// Whether the footsteps that it has heard are enough to send the whole brood out.
fn BuiltIn.is_startled(self, view: View) -> Bool {
  match @strategy {
    :echoes | :bluffers => view.has_heard_rush()
    :gentlefolk => view.heard.sum(count => Int(count)) >= brood_size
    else => false
  }
}

// Why a brood rushed.
pub type Reason = last_turn | survivor | footsteps | nerve

pub fn BuiltIn.reason(self, view: View) -> Reason {
  if view.heard.size == turns_per_night - 1 { return :last_turn }
  if view.own.safe > 0 { return :survivor }
  if @is_startled(view) { :footsteps } else { :nerve }
}

pub fn BuiltIn.choose(self, view: View) -> Move {
  // A move takes at least one cicada, and only those that are still buried.
  claim result is :wait or 1 <= result.footsteps() <= view.own.buried
  claim if view.heard.size < opening_turns { result is :wait }

  // Only the Gentlefolk can miss the dawn.
  claim if view.heard.size == 11 and view.own.buried > 0 and @strategy is not :gentlefolk {
    result == :send(view.own.buried)
  }

  claim never panics

  turn = view.heard.size
  buried = view.own.buried
  if turn < opening_turns or buried == 0 { return :wait }

  rush = Move.send(buried)
  scout = Move.send(min(@party, buried))
  is_last_turn = turn == turns_per_night - 1
  has_lost_nerve = turn >= @nerve
  has_survivors = view.own.safe > 0
  is_startled = @is_startled(view)

  match @strategy {
    :scouts if has_survivors or is_last_turn => rush
    :scouts if turn >= @cue => scout
    :echoes if is_startled or has_lost_nerve => rush
    :bluffers if is_startled or has_lost_nerve => rush
    :bluffers if turn == @cue => :feint(buried.ceil_div(2))
    :bluffers if turn == @cue + 2 => :feint(buried)
    :stragglers if is_last_turn => rush
    :hotheads if turn >= @cue => rush
    :commuters if turn >= @cue => :send(buried.ceil_div(turns_per_night - turn))
    :skeptics if has_survivors or has_lost_nerve => rush
    :skeptics if view.has_heard_rush() => scout
    :gentlefolk if is_startled => rush
    else => :wait
  }
}
