test "a shape is known by its noun, for one or for several" {
  shape = each(Shape.all)
  expect Shape.from_noun(shape.noun(each(1, 2))) == shape
}

expect Shape.leaf.noun(2) == "leaves" and Shape.from_noun("leafs") == :leaf
expect Shape.from_noun(each("leave", "leavess", "discss", "s")) is none
