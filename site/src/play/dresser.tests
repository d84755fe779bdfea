import shading { vec2 }
import ../motion/bundle

test "the villagers cover every limb, and snap no twine" (seed: u32) {
  bear = dressed_bear(seed)
  for limb in Limb.all { expect bear.straws_on(limb) == limb.load }
  expect bear.costume.twine.loops.size == 12 and bear.costume.twine.snapped == 0
  expect bear.costume.twine.loops.all(cord => bundle.tightness(cord) >= 0.55)
}

test "their bear loses nothing while it stands still" {
  var bear = dressed_bear(1)
  for _ in 0..60 { _ = bear.step(vec2(0, 0)) }
  expect bear.costume.worn == 3720
}
