// The two sides of a match, and a value for each.

pub type Side = left | right

pub table Side.other(self) -> Side {
  :left  => :right
  :right => :left
}

pub data Pair<T> { left: T, right: T }

pub fn Pair.of(self, side: Side) -> edit T {
  if side is :left { @left } else { @right }
}
