import shading { vec2 }

fn dance(edit bear: Bear, tug: F32, seconds: Int) {
  for _ in 0..seconds * 60 { _ = bear.step(vec2(tug, 0)) }
}

// A bear with 600 straws on its trunk, and one loop that's pulled in by this much, if any.
fn belted(pulled: Int?) -> Bear {
  var bear = Bear()
  for _ in 0..600 { expect bear.heap(:trunk, 280) }
  if pulled is some(millimeters) {
    expect bear.costume.tie(:trunk, 330)
    for _ in 0..millimeters { expect bear.costume.pull(0) == :tightened }
  }

  dance(edit bear, 0, 1)
  bear
}

fn kept(take bear: Bear, tug: F32) -> Count {
  dance(edit bear, tug, 8)
  bear.costume.worn
}

test "untied straw stays on until the bear dances" {
  bear = belted(none)
  expect bear.costume.worn == 600
  expect kept(bear, 1) == 0
}

type Halvings = Int where 0 <= it <= 12

// A tug that's only a tap lasts for the first step of each stride.
test "on any limb and under any tug, the first stamps shake off all that isn't tied" (
  limb: Limb,
  x: i8,
  y: i8,
  halvings: Halvings,
  is_tap: Bool,
) {
  set_time_limit(2m)
  tug = vec2(F32(x) + 0.5, F32(y)) / 100 / F32(1 << halvings)
  var bear = Bear()
  for _ in 0..200 { expect bear.heap(limb, limb.length / 2) }
  bear.settle()

  for _ in 0..8 {
    var stamp = bear.step(tug)
    while stamp is none {
      stamp = bear.step(if is_tap { Vec2.zero() } else { tug })
    }

    expect bear.costume.worn < 200
  }

  expect bear.costume.worn == 0
}

test "a tight loop keeps more than a loose one, and a gentle dance more than a wild one" {
  (tight, loose) = (belted(360), belted(75))
  expect kept(tight, 1) > 450
  expect kept(loose, 1) < 300
  expect kept(loose, 0.3) > 500
}

test "the stalks in a loop are drawn in to fit it" {
  bear = belted(360)
  cord = bear.costume.twine.loops[0]
  expect cord.held > 500
  loop_radius = F32(cord.length) / 6283
  for id, place in bear.costume.seats {
    if not (place is some(seat) and seat.is_inside(cord)) { continue }
    pose = bear.stalks[id].on_limb
    crossing = pose.center + pose.heading * ((0.33 - pose.center.z) / pose.heading.z)
    expect 0.12 < crossing.xy().length() < loop_radius + 0.001
  }
}

test "fallen straw can be heaped again, until the bear has left it behind" {
  var bear = belted(none)
  dance(edit bear, 1, 3)
  expect bear.heap(:head, 300)
  dance(edit bear, 1, 12)
  expect not bear.heap(:head, 300)
}

test "each straw is laid on top of those that its own limb has now" {
  var bear = Bear()
  for _ in 0..3 { expect bear.heap(:head, 300) and bear.heap(:trunk, 280) }
  expect bear.costume.seats.filter_map(place => place?.beneath) == [0, 0, 1, 1, 2, 2]

  dance(edit bear, 1, 2)
  expect bear.costume.worn == 0
  expect bear.heap(:head, 300)
  expect bear.costume.seats.filter_map(place => place?.beneath) == [0]
}

// The smoothest straw stops clinging at 1.22 times a limb's load, and the roughest at 2.45 times.
test "straw that's piled on a full limb slides off, though the bear stands still" {
  var bear = Bear()
  for _ in 0..2000 { expect bear.heap(:head, 300) }
  expect bear.straws_on(:head) == 2000

  dance(edit bear, 0, 3)
  expect bear.costume.seats[..680].all(place => place is not none)
  expect bear.costume.seats[1400..].all(place => place is none)
  expect bear.stalks[1400..].all(straw => straw.is_lying)
  expect 950 < bear.straws_on(:head) < 1100
}

test "a straw is shown on the limb that it was laid on" {
  var bear = Bear()
  for limb in Limb.all {
    for _ in 0..50 { expect bear.heap(limb, limb.length / 2) }
  }

  bear.settle()
  for id, place in bear.costume.seats[..400] {
    seat = place else panic("the first straws should have been picked up")
    bone = bear.dancer.bone(seat.limb)
    offset = bear.stalks[id].pose.center - bone.origin
    down = offset.dot(bone.axis)
    expect down.is_near(F32(seat.root + seat.length / 2) / 1000, 0.04)
    expect (offset - bone.axis * down).length() < 0.25
  }
}

test "a straw that has slid is shown that much farther out" {
  bear = belted(360)
  seat = Seat { limb: :trunk, root: 100, length: 500, roughness: 50, beneath: 0 }
  (shape, grain) = (bear.bundle(:trunk), bear.stalks[0].grain)
  before = shape.pose_of(seat, grain, Vec2.zero())
  after = shape.pose_of(Seat { ..seat, slid: 100 }, grain, Vec2.zero())
  expect (after.center - before.center - before.heading * 0.1).length() < 0.001
}

test "a loop that has lost its straws hangs down" {
  full = belted(0).costume.twine.loops[0]
  empty = Loop { ..full, held: 0 }
  upright = Dancer().bone(:trunk)
  expect 0.12 < bundle.ring(full, upright)[0].y - bundle.ring(empty, upright)[0].y < 0.18
}

test "the heap is in reach for four meters" {
  var near = Bear(), far = Bear()
  dance(edit near, 0.3, 5)
  dance(edit far, 0.3, 6)
  edge = Bear().stalks.map(straw => straw.pose.center.x).max_by(x => x) else panic("it's empty")
  expect 3.6 < near.dancer.at.x - edge < 4 < far.dancer.at.x - edge < 4.4
  expect near.heap(:head, 300) and not far.heap(:head, 300)
}
