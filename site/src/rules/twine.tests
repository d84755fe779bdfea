fn belt(held: Count) -> Loop {
  Loop { number: 0, limb: :trunk, at: 0, length: length_around(:trunk, 0, held), held }
}

test "a new loop just goes round its bundle" (held: Count) {
  expect belt(held).squeeze() == 0
  expect Loop { ..belt(held), length: belt(held).length - 2 }.squeeze() > 0
}

test "the ball runs out" {
  var twine = Twine()
  for _ in 0..7 { expect twine.tie(belt(1000)) }
  expect not twine.tie(belt(1000))
  expect (twine.in_loops(), twine.spare) == (7 * 2283, 19)
}

test "pulling wins twine back until the loop snaps, which wastes the rest" {
  var twine = Twine()
  expect twine.tie(belt(1000))
  for _ in 0..478 { expect twine.pull(0) == :tightened }
  expect twine.loops[0].length == 1805
  expect twine.pull(0) == :snapped
  expect (twine.loops.size, twine.snapped, twine.spare) == (0, 1805, given - 1805)
}

test "untying wastes nothing" {
  var twine = Twine()
  expect twine.tie(belt(300))
  twine.untie(0)
  expect twine == Twine()
}
