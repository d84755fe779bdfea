// One straw as a stiff stalk in space: how it lies in the heap, flies to the figure, and falls.
import math { pi, tau }
import shading { Vec2, Vec3, clamp, direction, mix, random, sin, smoothstep, vec2, vec3 }
import ../rules/bale { StrawId }
import ../rules/grip { Roughness, StrawLength }
import ../street { step_seconds, up }
import ./bone { Bone, meters }

const heap_at: Vec3 = vec3(-1.75, 0, -0.25)
const heap_size: Vec3 = vec3(0.62, 0.8, 0.62)
pub const flight_steps = 32

// The air slows a stalk that's moving broadside much more than one that's moving end first, which
// is what makes it glide.
const broadside_drag: F32 = 6.5
const endwise_drag: F32 = 1.6

// What makes each straw different. In a bundle it lies in the direction `around` from the limb, and
// `layer` runs from 0 at the cloth to 1 at the outside. It leans sideways by `skew`, and outward by
// `splay`.
pub data Grain {
  length: StrawLength,
  roughness: Roughness,
  around: Vec2,
  layer: F32,
  skew: F32,
  splay: F32,
  ripeness: F32,
}

// Each straw has its own run of random numbers.
pub fn chance(id: StrawId, which: u8) -> F32 { random(id * 256 + which) }

pub fn Grain.new(id: StrawId) -> Grain {
  Grain {
    length: mix(340, 580, chance(id, 0)).to_int_clamped(0, 700),
    roughness: (chance(id, 1) * 101).to_int_clamped(0, 100),
    around: direction(chance(id, 2) * tau),
    layer: chance(id, 3).sqrt(),
    skew: chance(id, 4) - chance(id, 5),
    splay: chance(id, 6).powi(4),
    ripeness: chance(id, 7),
  }
}

// A stalk's middle, and the direction from its cut end to its tip.
pub data Pose { center: Vec3, heading: Vec3 }

fn Pose.mix(self, other: Pose, t: F32) -> Pose {
  Pose { center: @center.mix(other.center, t), heading: @heading.mix(other.heading, t) }
}

// `on_limb` is the pose in the terms of the limb that wears it. `arrival` goes from 0 to 1 as the
// stalk flies there from `picked_at`.
pub type Stalk {
  pub readonly grain: Grain,
  pub readonly pose: Pose,
  pub readonly is_lying: Bool = true,
  pub readonly arrival: F32 = 0,
  pub readonly on_limb: Pose,
  picked_at: Pose,
  velocity: Vec3 = Vec3.zero(),
}

// The heap is built in shells with the first straw outermost, so it shrinks as they're taken in
// order.
pub fn Stalk.new(id: StrawId) -> Stalk {
  grain = Grain(id)
  shell = (1 - F32(id) / F32(bale.size)).cbrt()
  out = chance(id, 8).sqrt()
  downhill = grain.around.rotate(direction(grain.skew * 2.2))
  height = 1 - out * out
  pose = Pose {
    center: heap_at + vec3(grain.around.x * out, height, grain.around.y * out) * heap_size * shell,
    heading: vec3(downhill.x, (grain.splay - 0.9) * min(height * shell * 3, out * 2), downhill.y)
      .normalize_or_zero(),
  }

  Stalk { grain, pose, on_limb: pose, picked_at: pose }
}

pub fn Stalk.half_length(self) -> F32 { meters(@grain.length) / 2 }

// Which way the straw faces, from the middle of the limb that wears it.
pub fn Stalk.outward(self, bone: Bone) -> Vec3 { bone.direction(Vec3.of(@grain.around, 0)) }

// A straw that has never been picked up. Any other that's lying in the street is part of the trail.
pub fn Stalk.is_in_heap(self) -> Bool { @is_lying and @arrival == 0 }

pub fn Stalk.pick_up(edit self) { (@picked_at, @arrival, @is_lying) = (@pose, 0, false) }

// Moves with a limb for one step, and eases into the pose that the bundle has for it.
pub fn Stalk.ride(edit self, bone: Bone, wanted: Pose) {
  @on_limb = if @arrival == 0 { wanted } else { @on_limb.mix(wanted, 0.22) }
  var pose = Pose { center: bone.point(@on_limb.center), heading: bone.direction(@on_limb.heading) }
  if @arrival < 1 {
    @arrival = min(@arrival + 1 / F32(flight_steps), 1)
    progress = smoothstep(0, 1, @arrival)
    pose = @picked_at.mix(pose, progress)
    pose.center += up * (sin(progress * pi) * (0.3 + @grain.ripeness * 0.4))
  }

  @velocity = (pose.center - @pose.center) / step_seconds
  @pose = pose
}

// Falls through the air for one step. A stalk that has landed stays where it is.
pub fn Stalk.fall(edit self) {
  if @is_lying { return }

  endwise = @pose.heading * @velocity.dot(@pose.heading)
  drag = (@velocity - endwise) * broadside_drag + endwise * endwise_drag
  eddy = vec3(@grain.around.y, 0, @grain.around.x) * (4 * @grain.ripeness)
  @velocity += (street.gravity + eddy - drag) * step_seconds
  @slow_at_banks()
  @pose.center += @velocity * step_seconds

  tumble = vec3(@grain.around.x, @grain.skew * 2, @grain.around.y) * (1.5 + 4 * @grain.ripeness)
  @pose.heading = (@pose.heading + tumble.cross(@pose.heading) * step_seconds).normalize_or_zero()
  @topple()
}

// A stalk that went over the far bank would seem to be lying on the houses. It slows as it gets
// near, since a hard stop would leave the straws in a line.
fn Stalk.slow_at_banks(edit self) {
  room = max(street.bank_top - @pose.center.z * @velocity.z.sign(), 0)
  @velocity.z = clamp(@velocity.z, -2.5 * room, 2.5 * room)
}

// Once one end touches the snow, the stalk leans over until it's flat.
fn Stalk.topple(edit self) {
  @pose.center.y = max(@pose.center.y, 0)
  steepest = @pose.center.y / @half_length()
  if @pose.heading.y.abs() < steepest { return }

  slope = clamp(@pose.heading.y, -steepest, steepest)
  level = (@pose.heading.xz().normalize() else vec2(1, 0)) * max(1 - slope * slope, 0).sqrt()
  @pose.heading = vec3(level.x, slope, level.y)
  @is_lying = @pose.center.y == 0
}
