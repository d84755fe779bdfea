import shading { vec2 }
import ../rules/body { Along, Limb }
import ../rules/twine
import ../scene/eye

// The figure stands at x = 0. Its trunk is from 0.9 to 1.46 meters up, and y runs down.
const belly: Vec2 = vec2(0, -1.05)

// Presses at one place, and holds at another for a second.
fn drag(edit bear: Bear, tool: Tool, from: Vec2, to: Vec2) -> List<Mishap> {
  var hand = Hand(), mishaps = List<Mishap>()
  hand.at = from
  hand.press(tool, edit bear)
  hand.at = to
  for _ in 0..60 {
    if hand.step(edit bear) is some(mishap) { mishaps.push(mishap) }
  }

  mishaps
}

fn padded() -> Bear {
  var bear = Bear()
  expect drag(edit bear, :heap, belly, belly).is_empty()
  bear
}

fn draw_belt(edit bear: Bear, to: F32) -> List<Mishap> {
  drag(edit bear, :tie, belly - vec2(1, 0), belly + vec2(to, 0))
}

test "straw goes on the limb that's pointed at" {
  var bear = Bear()
  for limb in Limb.all {
    middle = project(bear.bone(limb).along(meters(limb.length) * 0.6))
    expect aim.spot_near(bear, middle)?.limb == limb
    _ = drag(edit bear, :heap, middle, middle)
  }

  expect Limb.all.map(limb => bear.straws_on(limb)) == [420, 1020, 240, 240, 180, 180, 180, 180]
}

test "nothing happens far from the bear" (tool: Tool) {
  var bear = Bear()
  expect drag(edit bear, tool, vec2(2, -1), vec2(2, -2)).is_empty()
  expect bear.costume.worn == 0 and bear.costume.twine.spare == twine.given
}

test "twine goes round where it's drawn, and is tighter the farther it's pulled" {
  var loose = padded(), tight = padded()
  expect draw_belt(edit loose, 0.46).is_empty() and draw_belt(edit tight, 1.2).is_empty()
  [cord] = loose.costume.twine.loops else panic("there should be one loop")
  expect cord.limb == :trunk and (cord.at - 410).abs() <= 1
  expect 0.15 < bundle.tightness(cord) < 0.3
  expect bundle.tightness(tight.costume.twine.loops[0]) > 0.99
}

test "a loop can be taken up again and tightened, or untied" {
  var bear = padded()
  _ = draw_belt(edit bear, 0.46)
  knot = belly + vec2(0, 0.07)
  _ = drag(edit bear, :tie, knot, knot + vec2(0.7, 0))
  expect bear.costume.twine.loops.map(cord => bundle.tightness(cord) > 0.99) == [true]
  _ = drag(edit bear, :untie, knot, knot)
  expect bear.costume.twine.spare == twine.given
}

// Three loose loops on the trunk, from the top down, and a place on the front of each.
fn thrice_belted() -> (Bear, List<Vec2>) {
  var bear = padded()
  for at in [80, 280, 480] { expect bear.tie(:trunk, at) }
  knots = List.filled_by(3, index => eye.front_of(bear, index))
  (bear, knots)
}

test "of several loops, only the one that's touched is untied" {
  var (bear, knots) = thrice_belted()
  before = bear.costume.twine
  index = each(0..3)
  _ = drag(edit bear, :untie, knots[index], knots[index])
  expect bear.costume.twine.loops.map(cord => cord.at) == [[280, 480], [80, 480], [80, 280]][index]
  expect bear.costume.twine.spare == before.spare + before.loops[index].length
}

test "of several loops, only the one that's touched is pulled" {
  var (bear, knots) = thrice_belted()
  index = each(0..3)
  expect drag(edit bear, :tie, knots[index], knots[index] + vec2(0.9, 0)).is_empty()
  expect bear.costume.twine.loops.size == 3
  for other, cord in bear.costume.twine.loops {
    expect if other == index { bundle.tightness(cord) > 0.99 } else { cord.squeeze() == 0 }
  }
}

test "twine that's drawn across a bear with loops makes a new one, and pulls only that" {
  var (bear, _) = thrice_belted()
  before = bear.costume.twine.loops
  expect draw_belt(edit bear, 1.2).is_empty()
  expect bear.costume.twine.loops[..3] == before
  expect bundle.tightness(bear.costume.twine.loops[3]) > 0.99
}

test "a touch that misses every loop unties nothing" {
  var (bear, knots) = thrice_belted()
  before = bear.costume.twine
  _ = drag(edit bear, :untie, knots[2] + vec2(0, 0.07), belly)
  expect bear.costume.twine == before
}

// A trunk with this many straws, and a tight loop at each of these places.
fn belted_at(straws: Int, places: [Along]) -> Bear {
  var bear = Bear()
  for _ in 0..straws { expect bear.heap(:trunk, 280) }
  for index, at in places {
    expect bear.tie(:trunk, at)
    while bear.tighten(index, 0.9) is :pulling {}
  }

  bear
}

test "a touch unties the loop that's in front, and not one that passes behind it" {
  var bear = belted_at(1400, [200, 400])

  // That's a centimeter above the front of the upper loop, and just over the back of the lower.
  knot = vec2(0, -1.175)
  _ = drag(edit bear, :untie, knot, knot)
  expect bear.costume.twine.loops.map(cord => cord.at) == [400]
}

test "twine that's drawn from the chest makes a new loop, though the belt passes behind there" {
  var bear = belted_at(1400, [400])
  chest = vec2(-0.05, -1.165)
  expect drag(edit bear, :tie, chest, chest + vec2(0.8, 0)).is_empty()
  expect bear.costume.twine.loops.size == 2
}

test "taking hold of a loop goes on from the tightness that it has" {
  var bear = padded()
  _ = draw_belt(edit bear, 0.46)
  before = bundle.tightness(bear.costume.twine.loops[0])
  knot = belly + vec2(0, 0.07)
  center = project(bear.bone(:trunk).along(0.41))

  // Drawing out 12 centimeters is a fifth of a full pull.
  farther = knot + (knot - center).normalize_or_zero() * 0.12
  _ = drag(edit bear, :tie, knot, farther)
  expect bundle.tightness(bear.costume.twine.loops[0]).is_near(before + 0.2, 0.01)
}

test "twine that's drawn across both legs goes round the first" {
  (left, right) = (vec2(1, -0.3), vec2(-1, -0.3))
  expect aim.spot_crossed(Bear(), left, right)?.limb == :left_shin
  expect aim.spot_crossed(Bear(), right, left)?.limb == :right_shin
}

test "twine that's pulled too far snaps, once" {
  var bear = padded()
  expect draw_belt(edit bear, 1.5) == [:snapped]
  expect bear.costume.twine.loops.is_empty()
}

test "the player is told when the straw or the twine runs out" {
  var bear = Bear()
  for _ in 0..3 { expect drag(edit bear, :heap, belly, belly).is_empty() }
  expect drag(edit bear, :heap, belly, belly) == [:no_straw]
  for _ in 0..3 { expect draw_belt(edit bear, 0.1).is_empty() }
  expect draw_belt(edit bear, 0.1) == [:no_twine]
}
