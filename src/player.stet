// Any brood that can play a match, whether it's built in or a user entered it.
import ./decision { Move, Reason, View }
import ./entrant { Entrant }
import ./strategy { BuiltIn }

pub type Player = built_in(BuiltIn) | entered(Entrant)

pub fn Player.title(self) -> Str {
  match self {
    :built_in(brood) => brood.strategy.title
    :entered(brood) => brood.name
  }
}

pub fn Player.motto(self) -> Str {
  match self {
    :built_in(brood) => brood.strategy.motto
    :entered(brood) => brood.motto
  }
}

pub fn Player.choose(self, view: View) -> Move {
  claim match self {
    :built_in(brood) => result == brood.choose(view)
    :entered(brood) => result == brood.choose(view)
  }

  match self {
    :built_in(brood) => brood.choose(view)
    :entered(brood) => brood.choose(view)
  }
}

// Why it rushed, given that it did. An entered brood may have no reason that a card can tell.
pub fn Player.reason(self, view: View) -> Reason? {
  match self {
    :built_in(brood) => brood.reason(view)
    :entered(brood) => brood.reason(view)
  }
}
