import math { pi, tau }
import random
import shading { cos, sin, vec2 }
import ../scene/eye { Speck }
import ./dresser

type Straws = Int where 0 <= it <= 2400
type DownTrunk = Int where 0 <= it <= 560

// How far a point is from the front of a snug loop on the trunk. The figure stands at x = 0, and
// the top of its trunk is 1.46 meters up.
fn gap_to_front(cord: Loop, point: Vec2) -> F32 {
  radius = meters(cord.length) / tau
  var least: F32 = 9
  for degrees in 0..=180 {
    angle = F32(degrees) * pi / 180
    place = vec2(cos(angle), sin(angle) * 0.34) * radius + vec2(0, meters(cord.at) - 1.46)
    least = min(least, (place - point).length())
  }

  least
}

test "a touch finds the nearest twine that can be seen, if that's within six centimeters" (
  straws: Straws,
  places: [DownTrunk; 3],
) {
  set_time_limit(2m)
  var bear = Bear()
  for _ in 0..straws { expect bear.heap(:trunk, 280) }
  for at in places { expect bear.tie(:trunk, at) }

  for across in -9..=9 {
    for down in 0..24 {
      point = vec2(F32(across) * 0.07, F32(down) * 0.04 - 1.65)
      gaps = bear.costume.twine.loops.map(cord => gap_to_front(cord, point))
      least = gaps.min_by(gap => gap) else panic("there are three loops")

      // A ring is drawn in straight pieces, which cut its curve by a few millimeters.
      match loop_near(bear, point) {
        some(index) => expect gaps[index] < min(least, 0.06) + 0.005
        none => expect least > 0.06 - 0.005
      }
    }
  }
}

test "the far side of a slack loop can be touched where it hangs clear of the limb" {
  var bear = Bear()
  for _ in 0..1400 { expect bear.heap(:trunk, 280) }
  expect bear.tie(:trunk, 280)
  for _ in 0..600 { _ = bear.step(vec2(0, -1)) }
  for _ in 0..240 { _ = bear.step(vec2(0, 0)) }
  [cord] = bear.costume.twine.loops else panic("there should be one loop")
  expect cord.held < 200

  // The ring starts at the bear's side, and goes round by its front.
  ring = bundle.ring(cord, bear.bone(:trunk))
  expect loop_near(bear, project(ring[24])) == 0
  expect loop_near(bear, project(ring[21])) is none
}

test "each of the villagers' loops is found from its nearest place to the viewer" {
  bear = dresser.dressed_bear(1)
  for index in 0..bear.costume.twine.loops.size {
    expect loop_near(bear, eye.front_of(bear, index)) == index
  }
}

// Limbs are heaped and tied in any order, and at any place. The bear may be in the middle of a
// spin.
fn dressed_anyhow(edit rng: random.Rng) -> Bear {
  var bear = Bear()
  for _ in 0..20 {
    limb = Limb.all[rng.below(Limb.all.size)]
    (at, index, tightness) = (rng.below(limb.length), bear.costume.twine.loops.size, rng.float())
    if rng.below(2) == 0 {
      for _ in 0..rng.below(limb.load) { _ = bear.heap(limb, at) }
    } else if bear.tie(limb, at) {
      while bear.tighten(index, F32(tightness)) is :pulling {}
    }
  }

  bear.settle()
  if rng.below(3) == 0 {
    for _ in 0..rng.below(40) { _ = bear.step(vec2(1, 0)) }
  }

  bear
}

fn gap_to(places: [Vec2], point: Vec2) -> F32 {
  places.map(at => (at - point).length()).min_by(gap => gap) else 9
}

// The middle of each run of five pixels on the front of a loop that nothing lies over.
fn in_plain_sight(specks: [Speck]) -> List<Vec2> {
  var places = List<Vec2>()
  for k in 0..specks.size - 4 {
    if specks[k..k + 5].all(it => it.is_in_front and it.shown > 0.9) {
      places.push(specks[k + 2].at)
    }
  }

  places
}

test "however the bear is dressed, a touch takes a loop that's in the picture there, and the nearest" {
  set_time_limit(5m)
  var rng = random.new(each(0..120))
  bear = dressed_anyhow(edit rng)
  rings = List.filled_by(bear.costume.twine.loops.size, index => eye.specks(bear, index))
  seen = rings.map(specks => specks.filter(it => it.shown > 0.5).map(it => it.at))
  plain = rings.flat_map(specks => in_plain_sight(specks))
  for specks in rings {
    for _ in 0..8 {
      miss = vec2(F32(rng.float()) - 0.5, F32(rng.float()) - 0.5) * 0.12
      point = specks[rng.below(specks.size)].at + miss

      // A stretch of twine that's less than a pixel long can fall between two of them.
      match loop_near(bear, point) {
        some(index) => {
          expect gap_to(seen[index], point) < 0.06 + 0.025
          expect gap_to(rings[index].map(it => it.at), point) < gap_to(plain, point) + eye.pixel
        }
        none => expect gap_to(plain, point) > 0.06 - eye.pixel
      }
    }
  }
}

test "a loop of any size that's buried in its own limb's straw can still be touched" {
  set_time_limit(5m)
  var bear = Bear()
  (limb, at) = each(
    (Limb.head, 0),
    (Limb.head, 200),
    (Limb.trunk, 300),
    (Limb.left_arm, 600),
    (Limb.left_shin, 300),
  )
  expect bear.tie(limb, at)
  while bear.tighten(0, 1) is :pulling {}
  for _ in 0..each(20, 100, 240, 600, 2000) { expect bear.heap(limb, at) }
  bear.settle()
  specks = eye.specks(bear, 0).filter(it => it.is_in_front)
  expect specks.size > 0 and specks.all(it => loop_near(bear, it.at) == 0)
}

test "of two loops that lie exactly on each other, a touch takes the first" {
  var bear = Bear()
  for _ in 0..600 { expect bear.heap(:trunk, 280) }
  expect bear.tie(:trunk, 280)
  while bear.tighten(0, 0.3) is :pulling {}

  // This straw is painted over the first loop, and under the second.
  for _ in 0..40 { expect bear.heap(:trunk, 280) }
  expect bear.tie(:trunk, 280)
  [first, second] = copy bear.costume.twine.loops else panic("there should be two loops")
  while bear.tighten(1, bundle.tightness(Loop { ..second, length: first.length })) is :pulling {}
  bear.settle()
  expect bear.costume.twine.loops[1].length == first.length

  specks = eye.specks(bear, 1).filter(it => it.is_in_front)
  expect specks.size > 0 and specks.all(it => loop_near(bear, it.at) == 0)
}
