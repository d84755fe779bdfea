// The shape of a bundle. Stalks are stiff, so they're pinched in at each loop, and fan out beyond
// it as they do in a sheaf.
import math { tau }
import shading { Vec2, Vec3, direction, mix }
import ../rules/bale { Count }
import ../rules/body { Along, Limb }
import ../rules/grip { Seat }
import ../rules/twine { Loop }
import ../street { up }
import ./bone { Bone, meters }
import ./stalk { Grain, Pose }

pub fn bare_radius(limb: Limb, at: Along) -> F32 { meters(limb.girth_at(at)) / tau }

// The radius of a bundle that nothing is pressing on.
pub fn loose_radius(limb: Limb, at: Along, straws: Count) -> F32 {
  F32(twine.girth_squared(limb, at, straws)).sqrt() / 1000 / tau
}

// A slice through a bundle, which is straw from the `inner` radius to the `outer`.
data Section { at: F32, inner: F32, outer: F32, tightness: F32 }

// How near a loop is to snapping, from 0 when it's slack to 1.
pub fn tightness(cord: Loop) -> F32 { F32(cord.squeeze()) / F32(twine.breaking_squeeze) }

fn section_inside(cord: Loop) -> Section {
  Section {
    at: meters(cord.at),
    inner: bare_radius(cord.limb, cord.at),
    outer: min(meters(cord.length) / tau, loose_radius(cord.limb, cord.at, cord.held)),
    tightness: tightness(cord),
  }
}

// Where a straw passes through this section.
fn Section.crossing(self, grain: Grain) -> Vec3 {
  Vec3.of(grain.around * mix(@inner, @outer, grain.layer), @at)
}

// The straw on one limb. `waists` has its loops from the top down, and `loose` is its shape where
// there's no twine.
pub type Bundle { waists: List<(Loop, Section)>, loose: Section }

pub fn Bundle.new(limb: Limb, straws: Count, loops: [Loop]) -> Bundle {
  middle = limb.length / 2
  Bundle {
    waists: loops
      .filter(cord => cord.limb == limb)
      .sorted_by(cord => cord.at)
      .map(cord => (cord, section_inside(cord))),
    loose: Section {
      at: meters(middle),
      inner: bare_radius(limb, middle),
      outer: loose_radius(limb, middle, straws * 3 / 4),
      tightness: 0,
    },
  }
}

pub fn Bundle.radius(self) -> F32 { @loose.outer }

// Where a straw lies, in the terms of the limb's bone, while `pull` is bending it to one side.
pub fn Bundle.pose_of(self, seat: Seat, grain: Grain, pull: Vec2) -> Pose {
  (upper, lower) = @sections_holding(seat)
  (from, to) = (upper.crossing(grain), lower.crossing(grain))

  // Two loops that are far apart keep a straw flat, and a slack one lets it flop.
  span = to.z - from.z
  freedom = 1 / (1 + span * 4)
  looseness = 1 - max(upper.tightness, lower.tightness)
  fanning = (0.08 + grain.splay * 0.45) * (if from.z < middle_of(seat) { 1 } else { -1 })
  flung = max(pull.dot(grain.around), 0) * (0.008 + 0.016 * looseness)
  lean = grain.around * (fanning + min(flung, 0.6))
    + grain.around.perpendicular() * (grain.skew * (0.4 + 0.3 * looseness))

  heading = Vec3.of((to - from).xy() / (span + 0.05) + lean * freedom, 1).normalize_or_zero()
  pivot = from.mix(to, 0.5)
  Pose { center: pivot + heading * (middle_of(seat) - pivot.z), heading }
}

fn middle_of(seat: Seat) -> F32 { meters(seat.root + seat.slid + seat.length / 2) }

// The highest and the lowest places where a straw is held. With no twine, that's near its cut end.
fn Bundle.sections_holding(self, seat: Seat) -> (Section, Section) {
  if @waists.first_where(waist => seat.is_inside(waist.0)) is some((_, upper))
      and @waists.last_where(waist => seat.is_inside(waist.0)) is some((_, lower)) {
    return (upper, lower)
  }

  bedded = Section { ..@loose, at: meters(seat.root + seat.length / 4) }
  (bedded, bedded)
}

const ring_size = 28

// Places all the way round a loop. One that's too large for its bundle hangs down from it.
pub fn ring(cord: Loop, bone: Bone) -> List<Vec3> {
  radius = meters(cord.length) / tau
  sag = max(radius - loose_radius(cord.limb, cord.at, cord.held), 0)
  List.filled_by(ring_size, k => {
    bone.point(Vec3.of(direction(F32(k) * tau / ring_size) * radius, meters(cord.at))) - up * sag
  })
}
