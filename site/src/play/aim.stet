// Finds what a place in the picture is pointing at.
import shading { Vec2, Vec3, saturate }
import ../motion/bear { Bear }
import ../motion/bone { Bone, meters }
import ../motion/bundle
import ../rules/body { Along, Limb }
import ../rules/twine { Loop }
import ../scene/figure
import ../scene/layers { Slot }
import ../scene/stroke { Stroke }
import ../street { project }

// A pointer can miss by this many meters.
const limb_margin: F32 = 0.25
const loop_margin: F32 = 0.06

// Twine is looked for a `speck` at a time, within a `glance` of the pointer. Inside a bundle's
// outline it may still peep through chinks, so it takes `least_glimpse` of it to count as showing,
// or a quarter of what's there if the loop is tiny.
const speck: F32 = 0.002
const glance: F32 = loop_margin + 0.02
const least_glimpse: F32 = 0.015

// What can be touched doesn't depend on the window, so it's judged at one size of pixel.
const usual_pixel: F32 = 0.006

pub data Spot { limb: Limb, at: Along }

fn spot_on(limb: Limb, share: F32) -> Spot {
  Spot { limb, at: (share * F32(limb.length)).to_int_clamped(0, limb.length) }
}

// The ends of a limb in the picture.
fn ends(bear: Bear, limb: Limb) -> (Vec2, Vec2) {
  bone = bear.bone(limb)
  (project(bone.origin), project(bone.along(meters(limb.length))))
}

// How far along a line its nearest place to the point is, from 0 to 1. A stroke's own sum for this
// rounds differently, which would now and then move a spot by a millimeter.
fn share_along(from: Vec2, to: Vec2, point: Vec2) -> F32 {
  saturate((point - from).dot(to - from) / (to - from).length_squared())
}

// The nearest place on any limb, if the point is on the bear or close to it.
pub fn spot_near(bear: Bear, point: Vec2) -> Spot? {
  var nearest: Spot? = none, least_gap = limb_margin
  for limb in Limb.all {
    (top, bottom) = ends(bear, limb)
    share = share_along(top, bottom, point)

    // Only half of a bundle counts, or a fat trunk would hide the limbs beside it.
    gap = (point - top.mix(bottom, share)).length() - bear.bundle(limb).radius() / 2
    if gap < least_gap { (nearest, least_gap) = (spot_on(limb, share), gap) }
  }

  nearest
}

// The first place where a straight line crosses the middle of a limb.
pub fn spot_crossed(bear: Bear, from: Vec2, to: Vec2) -> Spot? {
  var first: Spot? = none, earliest: F32 = 1
  for limb in Limb.all {
    (top, bottom) = ends(bear, limb)
    area = (to - from).cross(bottom - top)
    if area == 0 { continue }

    progress = (top - from).cross(bottom - top) / area
    share = (top - from).cross(to - from) / area
    if 0 <= share <= 1 and 0 <= progress <= earliest {
      (first, earliest) = (spot_on(limb, share), progress)
    }
  }

  first
}

// The position in the twine's list of the nearest loop that shows within reach of the point.
pub fn loop_near(bear: Bear, point: Vec2) -> Size? {
  claim if result is some(index) { index < bear.costume.twine.loops.size }

  loops = bear.costume.twine.loops
  rings = loops.map(cord => bundle.ring(cord, bear.bone(cord.limb)))
  nearby = List.filled_by(loops.size, index => pieces_near(bear, loops[index], rings[index], point))
  if nearby.all(pieces => pieces.is_empty()) { return none }

  painting = figure.paint(bear)
  covers = painting.layers.select(it => it.finish is not :twine and it.gap_to(point) < glance)
  var nearest: Size? = none, least_gap = loop_margin
  for index, pieces in nearby {
    // A loop that lies exactly on an earlier one can't be told from it, so it shows just as much.
    first = rings[..index].find(rings[index]) else index
    gap = gap_to_shown(pieces, painting.loop_slots[first], covers, point) else continue
    if gap < least_gap { (nearest, least_gap) = (index, gap) }
  }

  nearest
}

// A piece of twine in the picture, which starts at the place with this `index` on its loop's ring.
data Piece { index: Size, from: Vec2, to: Vec2 }

// The pieces of a loop that come within a glance of the point.
fn pieces_near(bear: Bear, cord: Loop, ring: [Vec3], point: Vec2) -> List<Piece> {
  bone = bear.bone(cord.limb)
  var pieces = List<Piece>()
  for k, start in ring {
    end = ring[(k + 1) % ring.size]
    if is_behind_bundle(start.mix(end, 0.5), cord, bone) { continue }

    (from, to) = (project(start), project(end))
    gap = (point - from.mix(to, share_along(from, to, point))).length()
    if gap < glance { pieces.push(Piece { index: k, from, to }) }
  }

  pieces
}

// How far it is to the nearest twine that isn't painted over, if there's enough of that to see.
// `slots` has one for each piece of the whole loop, and a piece is under the covers in higher ones.
fn gap_to_shown(pieces: [Piece], slots: [Slot], covers: [(Slot, Stroke)], point: Vec2) -> F32? {
  var least_gap = glance, shown: F32 = 0, whole: F32 = 0
  for Piece { index, from, to } in pieces {
    over = covers.filter_map(((slot, cover)) => if slot > slots[index] { cover } else { none })
    count = ((to - from).length() / speck).ceil().to_int_clamped()
    length = (to - from).length() / F32(count)
    for step in 0..count {
      at = from.mix(to, (F32(step) + 0.5) / F32(count))
      gap = (at - point).length()
      if gap >= glance { continue }

      whole += length
      if share_shown(at, over) > 0.5 { (least_gap, shown) = (min(least_gap, gap), shown + length) }
    }
  }

  if shown > min(least_glimpse, whole / 4) { least_gap } else { none }
}

// How much of a pixel's color is left once these are painted over it.
fn share_shown(at: Vec2, covers: [Stroke]) -> F32 {
  var share: F32 = 1
  for cover in covers { share *= 1 - cover.color_at(at, usual_pixel).a }
  share
}

// The far side of a loop is hidden by what it goes round, unless it's slack and hangs clear.
fn is_behind_bundle(place: Vec3, cord: Loop, bone: Bone) -> Bool {
  offset = place - bone.along(meters(cord.at))
  is_on_far_side = offset.z + offset.y * street.foreshortening < 0
  sideways = project(offset).cross(project(bone.axis).normalize_or_zero()).abs()
  is_on_far_side and sideways < bundle.loose_radius(cord.limb, cord.at, cord.held)
}
