// What becomes of the cicadas that come out: first the birds, and then the tree.
import ./brood { Brood, Count, brood_size }
import ./sides { Pair, Side }
import ./tree { Perch }

// How many cicadas the birds can eat in a night, between them.
pub type Appetite = Int where 0 <= it <= 2 * brood_size

pub type Fate = eaten | safe(Perch)

pub type Field {
  pub readonly appetite: Appetite,
  pub readonly broods: Pair<Brood>,
  pub readonly points: Pair<Int>,
}
  // The birds can eat only so many.
  claim @broods.left.eaten + @broods.right.eaten <= @appetite

  // Nobody gets past a bird that's still hungry.
  claim if @broods.left.safe + @broods.right.safe > 0 {
    @broods.left.eaten + @broods.right.eaten == @appetite
  }

  // Only survivors score, from one point to five each.
  claim @broods.left.safe <= @points.left <= 5 * @broods.left.safe
  claim @broods.right.safe <= @points.right <= 5 * @broods.right.safe

  // A brood can't be put back to how it was, and the birds' appetite is fixed for the night.
  claim every method {
    @appetite == old @appetite
      and has_moved_on(old @broods.left, @broods.left)
      and has_moved_on(old @broods.right, @broods.right)
  }

spec fn has_moved_on(before: Brood, after: Brood) -> Bool {
  after.buried <= before.buried and after.eaten >= before.eaten and after.safe >= before.safe
}

pub fn Field.new(appetite: Appetite) -> Field {
  claim result.appetite == appetite
  claim every side: Side {
    result.broods.of(side).buried == 40 and result.points.of(side) == 0
  }

  Field {
    appetite,
    broods: Pair { left: Brood(), right: Brood() },
    points: Pair { left: 0, right: 0 },
  }
}

pub fn Field.eaten(self) -> Int { @broods.left.eaten + @broods.right.eaten }
pub fn Field.safe(self) -> Int { @broods.left.safe + @broods.right.safe }
pub fn Field.are_birds_full(self) -> Bool { @eaten() == @appetite }

pub fn Field.mirrored(self) -> Field {
  Field { appetite: @appetite, broods: @broods.swapped(), points: @points.swapped() }
}

pub fn Field.emerge(edit self, side: Side, count: Count) {
  require count <= @broods.of(side).buried

  @broods.of(side).emerge(count)
}

// One of this side's climbing cicadas reaches the foot of the tree, where the birds stand.
pub fn Field.arrive(edit self, side: Side) -> Fate {
  require @broods.of(side).climbing > 0

  // It's swallowed if the birds have room, and otherwise takes the first perch that's free.
  claim (result is :eaten) == (old @broods.left.eaten + old @broods.right.eaten < @appetite)
  claim match result {
    :eaten => @broods.of(side).eaten == (old @broods).of(side).eaten + 1
      and @safe() == (old self).safe()
      and @points == old @points
    :safe(perch) => perch == old @broods.left.safe + old @broods.right.safe
      and @broods.of(side).safe == (old @broods).of(side).safe + 1
      and @points.of(side) == (old @points).of(side) + tree.points_for(perch)
  }

  claim @broods.of(side.other()) == (old @broods).of(side.other())
  claim @points.of(side.other()) == (old @points).of(side.other())

  if not @are_birds_full() {
    @broods.of(side).lose_one()
    return :eaten
  }

  perch: Perch = @safe()
  @broods.of(side).perch_one()
  @points.of(side) += tree.points_for(perch)
  :safe(perch)
}
