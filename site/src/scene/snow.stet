// Snow that's falling, and the snow that the bear treads down and kicks up.
import math { tau }
import shading { Camera2d, direction, fract, random, sin, srgb, vec2, vec3 }
import ../play/parade { Parade }
import ../street { project }
import ./stroke { Stroke, dot }

const flake = srgb(0xf0eeff)
const hollow = srgb(0x1e2150)

// Nearer flakes are larger and faster. They wrap round a field that covers the window, and keeps
// its size as the camera zooms.
pub fn flakes(window: Camera2d, time: F32) -> List<Stroke> {
  field = window.size.max(vec2(12, 8))
  List.filled_by(450, k => {
    nearness = random(k).powi(3)
    drift = vec2(
      sin(time * 0.7 + F32(k)) * 0.12 - window.top_left.x * (0.6 + nearness),
      time * (0.22 + nearness * 0.4),
    )
    place = (vec2(random(k + 1000), random(k + 2000)) + drift / field).map(fract)
    at = window.top_left + place * field
    Stroke { ..dot(at, 0.012 + nearness * 0.02, flake, :mist), opacity: 0.9 }
  })
}

pub fn footprints(parade: Parade) -> List<Stroke> {
  parade.footprints.map(stamp => {
    (at, half) = (project(stamp.at), vec2(0.06, 0))
    Stroke {
      ..stroke.line(at - half, at + half, 0.05, hollow, :mist),
      opacity: 0.4 + 0.4 * stamp.strength,
    }
  })
}

// A ring of powder spreads from the latest stamp, and is gone before the next.
pub fn powder(parade: Parade) -> List<Stroke> {
  stamp = parade.footprints.last() else return []
  age = min(parade.since_stamp / 0.44, 1)
  List.filled_by(22, k => {
    out = direction(F32(k) * tau / 22)
      * (0.15 + age.sqrt() * (0.25 + 0.35 * random(k)) * stamp.strength)
    at = project(stamp.at + vec3(out.x, age * 0.2 * random(k + 30), out.y))
    Stroke {
      ..dot(at, 0.04 + age * 0.09, flake, :mist),
      opacity: 0.45 * (1 - age) * stamp.strength,
    }
  })
}
