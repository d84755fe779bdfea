// How one straw is painted.
import shading { Rgb, Vec3, mix, rgb, saturate, srgb, vec3 }
import ../motion/stalk { Stalk }
import ../street { project }
import ./stroke { Stroke }

const amber = srgb(0xe09a2c)
const flax = srgb(0xffe08e)

// Light that has bounced around inside a bundle is a deep brown.
const in_shade: Rgb = rgb(0.13, 0.07, 0.07)
const toward_light: Vec3 = vec3(-0.55, 0.55, 0.63)

// `light` runs from 0 in the depths of a bundle to 1 in the open.
pub fn stroke_of(stalk: Stalk, light: F32) -> Stroke {
  (center, half) = (project(stalk.pose.center), project(stalk.pose.heading) * stalk.half_length())
  Stroke {
    from: center - half,
    to: center + half,
    radius: 0.0052,
    end_radius: 0.0028,
    color: amber.mix(flax, stalk.grain.ripeness) * in_shade.mix(shading.white, light),
    finish: if stalk.grain.roughness % 7 == 0 { :ear } else { :straw },
  }
}

// The light on a straw that faces `outward` from this `layer` of a bundle.
pub fn light_in_bundle(stalk: Stalk, outward: Vec3, layer: F32) -> F32 {
  facing = saturate(0.62 + 0.55 * outward.dot(toward_light))
  mix(1, facing * mix(0.15, 1.1, layer * layer), stalk.arrival)
}

// The heap and the trail. The heap's outermost straws come first in the bale, so they go on last.
pub fn lying(stalks: [Stalk]) -> List<Stroke> {
  var strokes = List<Stroke>()
  for stalk in reverse stalks {
    if stalk.is_lying {
      strokes.push(stroke_of(stalk, 0.6 + 0.45 * stalk.grain.layer))
    }
  }

  strokes
}
