test "early cicadas are swallowed, and later ones take the best perch that's left" {
  var field = Field(2)
  field.emerge(:left, 3)
  field.emerge(:right, 2)
  expect field.broods.left.buried == 37 and field.broods.left.climbing == 3

  expect field.arrive(:left) == :eaten
  expect field.arrive(:right) == :eaten
  expect field.arrive(:left) == :safe(0)
  expect field.arrive(:right) == :safe(1)
  expect field.arrive(:left) == :safe(2)
  expect field.points == Pair { left: 10, right: 5 }
}

test "the tree holds both broods when the birds eat nobody" {
  var field = Field(0)
  for side in Side.all {
    field.emerge(side, brood_size)
    for _ in 0..brood_size { _ = field.arrive(side) }
  }

  expect field.safe() == 80
  expect field.points == Pair { left: 138, right: 54 }
}
