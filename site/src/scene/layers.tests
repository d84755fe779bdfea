import shading { vec2, white }

test "strokes come out from far to near, and ties keep their order" {
  var layers = Layers(1)
  depths: List<F32> = [1.5, 90, 0.2, 1.5, -90, 1.49]
  for k, depth in depths { layers.add(depth, stroke.dot(vec2(0, 0), F32(k), white)) }
  expect layers.far_to_near().map(each => each.radius) == [4, 2, 5, 0, 3, 1]
}
