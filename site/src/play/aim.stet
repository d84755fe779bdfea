// Finds what a place in the picture is pointing at.
import shading { Vec2, Vec3, saturate }
import ../motion/bear { Bear }
import ../motion/bone { Bone, meters }
import ../motion/bundle
import ../rules/body { Along, Limb }
import ../rules/twine { Loop }
import ../street { project }

// A pointer can miss by this many meters.
const limb_margin: F32 = 0.25
const loop_margin: F32 = 0.06

pub data Spot { limb: Limb, at: Along }

fn spot_on(limb: Limb, share: F32) -> Spot {
  Spot { limb, at: (share * F32(limb.length)).to_int_clamped(0, limb.length) }
}

// The ends of a limb in the picture.
fn ends(bear: Bear, limb: Limb) -> (Vec2, Vec2) {
  bone = bear.bone(limb)
  (project(bone.origin), project(bone.along(meters(limb.length))))
}

// How far along a line its nearest place to the point is, from 0 to 1.
fn share_along(from: Vec2, to: Vec2, point: Vec2) -> F32 {
  saturate((point - from).dot(to - from) / (to - from).length_squared())
}

// The nearest place on any limb, if the point is on the bear or close to it.
pub fn spot_near(bear: Bear, point: Vec2) -> Spot? {
  var nearest: Spot? = none, least_gap = limb_margin
  for limb in Limb.all {
    (top, bottom) = ends(bear, limb)
    share = share_along(top, bottom, point)

    // Only half of a bundle counts, or a fat trunk would hide the limbs beside it.
    gap = (point - top.mix(bottom, share)).length() - bear.bundle(limb).radius() / 2
    if gap < least_gap { (nearest, least_gap) = (spot_on(limb, share), gap) }
  }

  nearest
}

// The first place where a straight line crosses the middle of a limb.
pub fn spot_crossed(bear: Bear, from: Vec2, to: Vec2) -> Spot? {
  var first: Spot? = none, earliest: F32 = 1
  for limb in Limb.all {
    (top, bottom) = ends(bear, limb)
    area = (to - from).cross(bottom - top)
    if area == 0 { continue }

    progress = (top - from).cross(bottom - top) / area
    share = (top - from).cross(to - from) / area
    if 0 <= share <= 1 and 0 <= progress <= earliest {
      (first, earliest) = (spot_on(limb, share), progress)
    }
  }

  first
}

// The position in the twine's list of the loop that can be seen under the point.
pub fn loop_near(bear: Bear, point: Vec2) -> Size? {
  claim if result is some(index) { index < bear.costume.twine.loops.size }

  var nearest: Size? = none, least_gap = loop_margin
  for index, cord in bear.costume.twine.loops {
    bone = bear.bone(cord.limb)
    ring = bundle.ring(cord, bone)
    for k, start in ring {
      end = ring[(k + 1) % ring.size]
      if is_behind_bundle(start.mix(end, 0.5), cord, bone) { continue }

      (from, to) = (project(start), project(end))
      gap = (point - from.mix(to, share_along(from, to, point))).length()
      if gap < least_gap { (nearest, least_gap) = (index, gap) }
    }
  }

  nearest
}

// The far side of a loop is hidden by what it goes round, unless it's slack and hangs clear.
fn is_behind_bundle(place: Vec3, cord: Loop, bone: Bone) -> Bool {
  offset = place - bone.along(meters(cord.at))
  is_on_far_side = offset.z + offset.y * street.foreshortening < 0
  sideways = project(offset).cross(project(bone.axis).normalize_or_zero()).abs()
  is_on_far_side and sideways < bundle.loose_radius(cord.limb, cord.at, cord.held)
}
