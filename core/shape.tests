test "nodes come in the order of their numbers, if parents have the lower ones" {
  var shape = Shape.new(2)
  shape.add_children(1, 2)
  shape.add_children(0, 1)
  expect shape.top_down() == [0, 1, 2, 3, 4]
}

test "a parent comes before its children, whatever their numbers are" {
  var shape = Shape.new(5)
  _ = shape.set_children(4, [2])
  _ = shape.set_children(2, [3, 0])
  expect shape.top_down() == [4, 2, 0, 1, 3]
}
