import math { pi, tau }
import shading { cos, sin, vec2 }
import ../rules/twine { Loop }

type Straws = Int where 0 <= it <= 2400
type DownTrunk = Int where 0 <= it <= 560

// How far a point is from the front of a snug loop on the trunk. The figure stands at x = 0, and
// the top of its trunk is 1.46 meters up.
fn gap_to_front(cord: Loop, point: Vec2) -> F32 {
  radius = meters(cord.length) / tau
  var least: F32 = 9
  for degrees in 0..=180 {
    angle = F32(degrees) * pi / 180
    place = vec2(cos(angle), sin(angle) * 0.34) * radius + vec2(0, meters(cord.at) - 1.46)
    least = min(least, (place - point).length())
  }

  least
}

test "a touch finds the nearest twine that can be seen, if that's within six centimeters" (
  straws: Straws,
  places: [DownTrunk; 3],
) {
  set_time_limit(2m)
  var bear = Bear()
  for _ in 0..straws { expect bear.heap(:trunk, 280) }
  for at in places { expect bear.tie(:trunk, at) }

  for across in -9..=9 {
    for down in 0..24 {
      point = vec2(F32(across) * 0.07, F32(down) * 0.04 - 1.65)
      gaps = bear.costume.twine.loops.map(cord => gap_to_front(cord, point))
      least = gaps.min_by(gap => gap) else panic("there are three loops")

      // A ring is drawn in straight pieces, which cut its curve by a few millimeters.
      match loop_near(bear, point) {
        some(index) => expect gaps[index] < min(least, 0.06) + 0.005
        none => expect least > 0.06 - 0.005
      }
    }
  }
}
