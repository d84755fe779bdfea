// The carved bear's mask, which sits on top of whatever straw is on the head.
import shading { Rgb, Vec3, srgb, vec3 }
import ../motion/bear { Bear }
import ../street { project }
import ./stroke { Stroke }

const walnut = srgb(0x5a3320)
const birch = srgb(0xe0b98a)
const soot = srgb(0x140c0c)

// A ball of wood. `at` is measured from the middle of the face, in the terms of the head's bone.
data Knob { at: Vec3, radius: F32, color: Rgb }

// These are in the order that they're painted from the front. Each is mirrored to the other side.
const knobs: List<Knob> = [
  Knob { at: vec3(0.115, -0.03, -0.115), radius: 0.056, color: walnut },
  Knob { at: vec3(0.115, -0.01, -0.122), radius: 0.028, color: birch },
  Knob { at: vec3(0.012, 0, 0), radius: 0.135, color: walnut },
  Knob { at: vec3(0.058, 0.1, -0.066), radius: 0.026, color: birch },
  Knob { at: vec3(0.056, 0.108, -0.068), radius: 0.017, color: soot },
  Knob { at: vec3(0, 0.11, 0.01), radius: 0.064, color: birch },
  Knob { at: vec3(0, 0.15, 0.03), radius: 0.018, color: srgb(0xa01c20) },
  Knob { at: vec3(0.008, 0.175, -0.03), radius: 0.023, color: soot },
]

pub fn strokes(bear: Bear) -> List<Stroke> {
  head = bear.bone(:head)
  face = vec3(0, max(bear.bundle(:head).radius() * 0.8 - 0.04, 0.03), 0.5)
  var carving = List<Stroke>()
  for knob in knobs {
    for at in [knob.at, knob.at * vec3(-1, 1, 1)] {
      carving.push(stroke.dot(project(head.point(face + at)), knob.radius, knob.color, :round))
    }
  }

  if head.front.z < 0 { carving.reverse() }
  carving
}
