import shading { vec2, white }

test "strokes come out from far to near, and ties keep their order" {
  var layers = Layers(1)
  depths: List<F32> = [1.5, 90, 0.2, 1.5, -90, 1.49]
  for k, depth in depths { layers.add(depth, stroke.dot(vec2(0, 0), F32(k), white)) }
  expect layers.far_to_near().map(each => each.radius) == [4, 2, 5, 0, 3, 1]
}

test "of two strokes, the one with the higher slot is painted later" (depths: [i8; 6]) {
  var layers = Layers(0), slots = List<Slot>()
  for k, depth in depths {
    slots.push(layers.place(F32(depth) / 50, stroke.dot(vec2(0, 0), F32(k), white)))
  }

  by_slot = List
    .filled_by(6, k => (slots[k], stroke.dot(vec2(0, 0), F32(k), white)))
    .sorted_by(pair => pair.0)
  expect layers.select(_ => true) == by_slot
  expect layers.far_to_near() == by_slot.map(pair => pair.1)
}
