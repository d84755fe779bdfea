// Finds what a place in the picture is pointing at.
import shading { Vec2, saturate }
import ../motion/bear { Bear }
import ../motion/bone { meters }
import ../motion/bundle
import ../rules/body { Along, Limb }
import ../street { project }

// A pointer can miss by this many meters.
const limb_margin: F32 = 0.25
const loop_margin: F32 = 0.06

pub data Spot { limb: Limb, at: Along }

fn spot_on(limb: Limb, share: F32) -> Spot {
  Spot { limb, at: (share * F32(limb.length)).to_int_clamped(0, limb.length) }
}

// The ends of a limb in the picture.
fn ends(bear: Bear, limb: Limb) -> (Vec2, Vec2) {
  bone = bear.bone(limb)
  (project(bone.origin), project(bone.along(meters(limb.length))))
}

// The nearest place on any limb, if the point is on the bear or close to it.
pub fn spot_near(bear: Bear, point: Vec2) -> Spot? {
  var nearest: Spot? = none, least_gap = limb_margin
  for limb in Limb.all {
    (top, bottom) = ends(bear, limb)
    share = saturate((point - top).dot(bottom - top) / (bottom - top).length_squared())

    // Only half of a bundle counts, or a fat trunk would hide the limbs beside it.
    gap = (point - top.mix(bottom, share)).length() - bear.bundle(limb).radius() / 2
    if gap < least_gap { (nearest, least_gap) = (spot_on(limb, share), gap) }
  }

  nearest
}

// The first place where a straight line crosses the middle of a limb.
pub fn spot_crossed(bear: Bear, from: Vec2, to: Vec2) -> Spot? {
  var first: Spot? = none, earliest: F32 = 1
  for limb in Limb.all {
    (top, bottom) = ends(bear, limb)
    area = (to - from).cross(bottom - top)
    if area == 0 { continue }

    progress = (top - from).cross(bottom - top) / area
    share = (top - from).cross(to - from) / area
    if 0 <= share <= 1 and 0 <= progress <= earliest {
      (first, earliest) = (spot_on(limb, share), progress)
    }
  }

  first
}

// The position in the twine's list of the loop that's under the point.
pub fn loop_near(bear: Bear, point: Vec2) -> Size? {
  claim if result is some(index) { index < bear.costume.twine.loops.size }

  var nearest: Size? = none, least_gap = loop_margin
  for index, cord in bear.costume.twine.loops {
    for place in bundle.ring(cord, bear.bone(cord.limb)) {
      gap = (project(place) - point).length()
      if gap < least_gap { (nearest, least_gap) = (index, gap) }
    }
  }

  nearest
}
