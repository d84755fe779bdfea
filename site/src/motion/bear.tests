import shading { vec2 }

fn dance(edit bear: Bear, tug: F32, seconds: Int) {
  for _ in 0..seconds * 60 { _ = bear.step(vec2(tug, 0)) }
}

// A bear with 600 straws on its trunk, and one loop that's pulled in by this much, if any.
fn belted(pulled: Int?) -> Bear {
  var bear = Bear()
  for _ in 0..600 { expect bear.heap(:trunk, 280) }
  if pulled is some(millimeters) {
    expect bear.costume.tie(:trunk, 330)
    for _ in 0..millimeters { expect bear.costume.pull(0) == :tightened }
  }

  dance(edit bear, 0, 1)
  bear
}

fn kept(take bear: Bear, tug: F32) -> Count {
  dance(edit bear, tug, 8)
  bear.costume.worn
}

test "untied straw stays on until the bear dances" {
  bear = belted(none)
  expect bear.costume.worn == 600
  expect kept(bear, 1) == 0
}

test "a tight loop keeps more than a loose one, and a gentle dance more than a wild one" {
  (tight, loose) = (belted(360), belted(75))
  expect kept(tight, 1) > 450
  expect kept(loose, 1) < 300
  expect kept(loose, 0.3) > 500
}

test "the stalks in a loop are drawn in to fit it" {
  bear = belted(360)
  cord = bear.costume.twine.loops[0]
  expect cord.held > 500
  loop_radius = F32(cord.length) / 6283
  for id, place in bear.costume.seats {
    if not (place is some(seat) and seat.is_inside(cord)) { continue }
    pose = bear.stalks[id].on_limb
    crossing = pose.center + pose.heading * ((0.33 - pose.center.z) / pose.heading.z)
    expect 0.12 < crossing.xy().length() < loop_radius + 0.001
  }
}

test "fallen straw can be heaped again, until the bear has left it behind" {
  var bear = belted(none)
  dance(edit bear, 1, 3)
  expect bear.heap(:head, 300)
  dance(edit bear, 1, 12)
  expect not bear.heap(:head, 300)
}
