// The two sides of a match, and a value for each.

pub type Side = left | right

pub table Side.other(self) -> Side {
  :left  => :right
  :right => :left
}

pub data Pair<T> { left: T, right: T }

pub fn Pair.of(self, side: Side) -> edit T {
  if side is :left { @left } else { @right }
}

pub fn Pair.swapped(take self) -> Pair<T> {
  Pair { left, right } = take self
  Pair { left: right, right: left }
}

// The claims in other modules name a side by `of` and `other`, so a slip here would change them
// too.
pub proof fn sides_are_not_mixed_up(pair: Pair<Int>, side: Side) {
  claim pair.of(:left) == pair.left and pair.of(:right) == pair.right
  claim side.other() != side
}
