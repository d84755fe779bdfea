import shading { vec2 }

test "the verdict comes at the bonfire, and later dancing doesn't change it" {
  set_time_limit(2m)
  var bear = Bear(), parade = Parade()
  for _ in 0..200 { expect bear.heap(:trunk, 280) }
  while bear.dancer.at.x < street.length {
    expect parade.verdict is none
    parade.note_costume(bear)
    stamp = bear.step(vec2(1, 0))
    parade.note(bear, stamp, 0)
  }

  // That takes 34 seconds, at 2.2 stamps and 1.35 spins a second.
  expected = Verdict { kept: 0, counted: 200, stamps: 72, spins: 45 }
  expect parade.verdict == expected
  for _ in 0..500 {
    parade.note(bear, Stamp { at: bear.dancer.at, strength: 1 }, 0)
  }

  expect parade.verdict == expected and parade.footprints.size == most_footprints
}

expect Verdict { kept: 999, counted: 1000, stamps: 0, spins: 0 }.percent() == 99
expect Verdict { kept: 700, counted: 800, stamps: 0, spins: 0 }.percent() == 87
expect Verdict { kept: 0, counted: 0, stamps: 0, spins: 0 }.percent() == 0

test "the trail has each fallen straw where it fell, and none from the heap" {
  var bear = Bear()
  for _ in 0..150 { _ = bear.step(vec2(0.5, 0)) }
  for _ in 0..120 { _ = bear.step(vec2(0, 0)) }
  for _ in 0..200 { expect bear.heap(:trunk, 280) }
  expect trail(bear).sum() == 0

  for _ in 0..240 { _ = bear.step(vec2(0, -1)) }
  expect bear.costume.worn == 0 and trail(bear)[1..11].sum() == 200
}

test "the trail counts each stalk in the 40 centimeters where it lies, once it has landed" {
  var bear = Bear()
  for _ in 0..150 { _ = bear.step(vec2(0.5, 0)) }
  for _ in 0..200 { expect bear.heap(:trunk, 280) }
  for _ in 0..80 { _ = bear.step(vec2(0.5, 0)) }
  landed = bear.stalks.filter(stalk => stalk.is_lying).map(stalk => stalk.pose.center.x)
  expect bear.costume.worn + landed.size < 4000 and landed.any(x => x > 0)

  expect trail(bear)
    == List.filled_by(80, k => landed.count(x => F32(k) * 0.4 <= x < F32(k + 1) * 0.4))
}

test "straw that falls before the start or past the finish is at that end of the trail" {
  set_time_limit(2m)
  var bear = Bear()
  for _ in 0..200 { expect bear.heap(:trunk, 280) }
  for _ in 0..300 { _ = bear.step(vec2(-1, 0)) }
  expect bear.costume.worn == 0 and trail(bear)[..3].sum() == 200

  // The belt keeps some straw on as far as the bonfire.
  for _ in 0..400 { expect bear.heap(:trunk, 280) }
  expect bear.tie(:trunk, 330)
  while bear.tighten(0, 0.95) is :pulling {}
  while bear.dancer.at.x < street.length + 0.4 { _ = bear.step(vec2(0.5, 0)) }
  (worn, before) = (bear.costume.worn, trail(bear)[77..].sum())
  bear.untie(0)
  for _ in 0..300 { _ = bear.step(vec2(1, 0)) }
  expect worn > 200 and bear.costume.worn == 0 and trail(bear)[77..].sum() >= before + worn
}

test "spins count whichever way they go" {
  var bear = Bear(), parade = Parade()
  for _ in 0..300 {
    stamp = bear.step(vec2(-1, 0))
    parade.note(bear, stamp, 0)
  }

  expect bear.dancer.spin < -8 and 6 < parade.spins < 7
}

test "a stamp is firm from half the strength of the hardest" {
  stamps = [F32(0.499), 0.5, 1].map(strength => Stamp { at: street.up, strength })
  expect stamps.map(stamp => step_of(Bear(), stamp).is_firm_stamp) == [false, true, true]
}

test "a door's spins are whole turns, either way" {
  set_time_limit(2m)
  var bear = Bear(), parade = Parade()
  while bear.dancer.at.x < 11 { _ = bear.step(vec2(0.5, 0)) }
  way: F32 = each(1, -1)
  _ = bear.step(vec2(way, 0))

  // This goes by where the bear is facing, and takes in the little that it turns as it speeds up.
  var turns: F32 = 0
  while parade.giver is none {
    before = bear.dancer.facing().xz()
    stamp = bear.step(vec2(0, -1))
    parade.note(bear, stamp, 0)
    after = bear.dancer.facing().xz()
    turns += after.cross(before).atan2(after.dot(before)) / tau
  }

  expect parade.giver == :second and 3 <= turns * way < 3.06
}

test "the oldest footprints are the ones that go" {
  var parade = Parade()
  bear = Bear()
  for k in 0..403 {
    parade.note(bear, Stamp { at: street.up * F32(k), strength: 1 }, 0)
  }

  expect parade.footprints.map(each => each.at.y) == List.filled_by(400, k => F32(k + 3))
}
