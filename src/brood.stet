// The head count of one brood.

pub const brood_size = 40

pub type Count = Int where 0 <= it <= brood_size

pub type Brood {
  pub readonly buried: Count = brood_size,
  pub readonly climbing: Count = 0,
  pub readonly eaten: Count = 0,
  pub readonly safe: Count = 0,
}
  // Every cicada is always counted as buried, climbing, eaten or safe.
  claim @buried + @climbing + @eaten + @safe == brood_size

  // Nobody digs back in, comes back from being eaten or falls off a branch.
  claim every method {
    @buried <= old @buried and @eaten >= old @eaten and @safe >= old @safe
  }

pub fn Brood.new() -> Brood { Brood {} }

pub fn Brood.emerge(edit self, count: Count) {
  require count <= @buried
  claim @buried == old @buried - count and @climbing == old @climbing + count
  claim @eaten == old @eaten and @safe == old @safe

  @buried -= count
  @climbing += count
}

pub fn Brood.lose_one(edit self) {
  require @climbing > 0
  claim @eaten == old @eaten + 1 and @buried == old @buried and @safe == old @safe

  @climbing -= 1
  @eaten += 1
}

pub fn Brood.perch_one(edit self) {
  require @climbing > 0
  claim @safe == old @safe + 1 and @buried == old @buried and @eaten == old @eaten

  @climbing -= 1
  @safe += 1
}
