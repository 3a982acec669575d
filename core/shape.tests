test "nodes come in the order of their numbers, if parents have the lower ones" {
  var shape = Shape.new(2)
  shape.add_children(1, 2)
  shape.add_children(0, 1)
  expect shape.top_down() == [0, 1, 2, 3, 4]
}

test "children that are added go after those that a node has" {
  var shape = Shape.new(2)
  shape.add_children(0, 2)
  shape.add_children(1, 1)
  shape.add_children(0, 2)
  expect shape.nodes[0].children == [2, 3, 5, 6] and shape.nodes[6].parent == 0
}

test "a parent comes before its children, whatever their numbers are" {
  var shape = Shape.new(5)
  shape.attach(2, 4)
  shape.attach(3, 2)
  shape.attach(0, 2)
  expect shape.top_down() == [4, 2, 0, 1, 3]
}
