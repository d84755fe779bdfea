// How a limb is moving, and the force which that puts on a straw.
import shading { Vec2, Vec3, vec3 }
import ../rules/grip { Force, Seat }
import ../street { step_seconds }
import ./bone { Bone }

// The springy bundle spreads a jolt over a few steps. This much of it gets through in each.
const cushion: F32 = 0.3

// A stamp's shock is at least this many meters per second squared, however soft the stamp.
const least_shock: F32 = 25

pub type Swing { pub readonly bone: Bone, velocity: Bone, acceleration: Bone }

pub fn Swing.new(bone: Bone) -> Swing { Swing { bone, velocity: bone * 0, acceleration: bone * 0 } }

pub fn Swing.move_to(edit self, bone: Bone) {
  velocity = (bone - @bone) / step_seconds
  @acceleration += ((velocity - @velocity) / step_seconds - @acceleration) * cushion
  (@bone, @velocity) = (bone, velocity)
}

// The pull of gravity and inertia together at a place on the limb, in meters per second squared.
// Both the place and the pull are in the bone's own terms.
pub fn Swing.pull_at(self, place: Vec3) -> Vec3 {
  pull = street.gravity - @acceleration.point(place)
  vec3(pull.dot(@bone.side), pull.dot(@bone.front), pull.dot(@bone.axis))
}

// The shock of a stamp runs along a straw to its tip, whichever way the limb is pointing.
pub fn jolted(pull: Vec3) -> Vec3 { Vec3 { ..pull, z: max(pull.z, least_shock) } }

// No straw can bear a jolt without twine.
pub proof fn jolt_beats_loose_straw(pull: Vec3, outward: Vec2, seat: Seat) {
  require pull.z <= 7000 and pull.xy().dot(outward) <= 7000
  claim force_of(jolted(pull), outward) > seat.grip([])
}

// The part of a pull that would draw a straw out: toward its tip, or away from the limb.
pub fn force_of(pull: Vec3, outward: Vec2) -> Force {
  // A straw feels the whole of that, to within rounding, up to 700 times its weight each way.
  spec to_tip = F64(max(pull.z, 0))
  spec off_limb = F64(max(pull.xy().dot(outward), 0))
  spec whole = (to_tip * to_tip + off_limb * off_limb).sqrt() * 1000
  claim if to_tip <= 7000 and off_limb <= 7000 { (F64(result) - whole).abs() <= 20 }

  (along, away) = (max(pull.z, 0), max(pull.xy().dot(outward), 0))
  proof rounds_little(along, away)
  ((along * along + away * away).sqrt() * 1000).to_int_clamped(0, 10_000_000)
}

proof fn rounds_little(along: F32, away: F32) {
  spec size = (along * along + away * away).sqrt() * 1000
  spec whole = (F64(along) * F64(along) + F64(away) * F64(away)).sqrt() * 1000
  claim if 0 <= along <= 7000 and 0 <= away <= 7000 {
    0 <= size <= 10_000_000
      and (F64(size) - whole).abs() <= 15
      and (F64(size.to_int_clamped(0, 10_000_000)) - whole).abs() <= 20
  }
}
