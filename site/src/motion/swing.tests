import shading { direction, vec2 }

fn post(height: F32, turn: F32) -> Bone {
  Bone(street.up * height, -street.up, vec3(direction(turn).x, 0, direction(turn).y))
}

// The force on a straw that's half a meter from the post, after it has moved for a second.
fn force_after(pose_at: fn(F32) -> Bone) -> Force {
  var swing = Swing(pose_at(0))
  for tick in 1..=60 { swing.move_to(pose_at(F32(tick) * step_seconds)) }
  force_of(swing.pull_at(vec3(0.5, 0, 0)), vec2(1, 0))
}

test "a straw on a still limb feels its weight" {
  expect force_after(_ => post(1, 0)) == grip.straw_weight
}

test "it feels nothing in free fall, and twice its weight when it's thrust up as fast" {
  expect force_after(time => post(-4.905 * time * time, 0)) < 10
  expect (force_after(time => post(4.905 * time * time, 0)) - 2 * grip.straw_weight).abs() < 10
}

// At 4 radians a second, that's 8 m/s² outward, and 12.66 with gravity.
test "a spin flings it outward" {
  expect (force_after(time => post(1, time * 4)) - 12_660).abs() < 400
}

test "only a pull toward the tip or away from the limb draws a straw out" {
  outward = vec2(0, 1)
  expect force_of(vec3(0, 3, 4), outward) == 5000
  expect force_of(vec3(0, 3, -4), outward) == 3000
  expect force_of(vec3(0, -3, 4), outward) == 4000
  expect force_of(vec3(7, 0, 0), outward) == 0
}

test "a straw feels the whole of a pull, however hard it is" {
  expect force_of(vec3(0, 60, 80), vec2(0, 1)) == 100_000
  expect force_of(vec3(3000, 0, 4000), vec2(1, 0)) == 5_000_000

  // Thrust up at 200 m/s², that's 209.81 with gravity.
  expect (force_after(time => post(100 * time * time, 0)) - 209_810).abs() < 100
}

test "a jolt raises a light pull toward the tip, and takes nothing from a hard one" {
  expect jolted(vec3(1, 2, -3)) == vec3(1, 2, 25)
  expect jolted(vec3(1, 2, 80)) == vec3(1, 2, 80)
}
