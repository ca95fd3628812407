// What any brood knows when it decides, and what it can decide. A `View` is all that it has to go
// on, so keep the birds' appetite and the other brood's counts out of it.
import ./brood { Brood, Count }
import ./turns { turns_per_night }

// In a feint, cicadas stamp just under the surface. It sounds like leaving, but they stay buried.
pub type Move = wait | feint(Count) | send(Count)

pub fn Move.footsteps(self) -> Count {
  match self {
    :wait => 0
    :feint(count) | :send(count) => count
  }
}

pub fn Move.sent(self) -> Count {
  if self is :send(count) { count } else { 0 }
}

// `heard` has the other brood's footsteps in each turn that's over.
pub data View { own: Brood, heard: List<Count> } where heard.size < turns_per_night

// Why a brood rushed.
pub type Reason = last_turn | survivor | footsteps | nerve
