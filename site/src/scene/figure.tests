import random
import ./eye

fn heap_on(edit bear: Bear, limb: Limb, straws: Int, near: Int) {
  for _ in 0..straws { expect bear.heap(limb, near) }
  bear.settle()
}

// Only one limb is dressed, at a place where the mask and the other limbs don't hide a loop.
test "however a limb is heaped and tied in turn, a loop is broken just by straw that lies over it" {
  set_time_limit(5m)
  var rng = random.new(each(0..10)), bear = Bear()
  (limb, from, to) = each(
    (Limb.head, 150, 230),
    (Limb.trunk, 200, 480),
    (Limb.left_arm, 250, 500),
    (Limb.right_thigh, 220, 350),
    (Limb.left_shin, 120, 300),
  )

  if rng.below(2) == 0 { heap_on(edit bear, limb, limb.load / 2, from) }
  for newest in 0..4 {
    at = rng.between(from, to)
    expect bear.tie(limb, at)
    tightness = F32(rng.float())
    while bear.tighten(newest, tightness) is :pulling {}
    bear.settle()
    expect eye.band(bear, newest).is_unbroken()

    heap_on(edit bear, limb, rng.between(limb.load / 3, limb.load / 2), at)
    for index in 0..=newest {
      band = eye.band(bear, index)
      expect band.breaks >= 1 and 0.15 < band.shown < 0.8
    }
  }
}

test "even a handful of straw is seen over a loop, and a whole bale doesn't hide it" {
  var bear = Bear()
  expect bear.tie(:trunk, 300)
  heap_on(edit bear, :trunk, 17, 300)
  expect eye.band(bear, 0).breaks >= 2
  heap_on(edit bear, :trunk, 4000 - 17, 300)
  expect eye.band(bear, 0).is_buried()
}

test "a straw that's painted over a loop is still painted just once" {
  var bear = Bear()
  for at in [200, 300] {
    expect bear.tie(:trunk, at)
    heap_on(edit bear, :trunk, 500, 300)
  }

  expect strokes(bear).count(it => it.finish is :straw | :ear) == 1000
}
