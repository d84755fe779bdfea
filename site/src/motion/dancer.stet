// The jointed figure. It follows a tug, stamping as it goes, and a hard tug makes it spin.
import math { pi, tau }
import shading { Vec2, Vec3, clamp, cos, mix, modulo, sin, smoothstep, vec3 }
import ../rules/body { Limb }
import ../street { step_seconds, up }
import ./bone { Bone, meters }

const top_speed: F32 = 0.95
const top_spin: F32 = 8.5
const turning_speed: F32 = 3
const hip_height: F32 = 0.9
const hip_spread: F32 = 0.13
const foot_spread: F32 = 0.24
const ankle_height: F32 = 0.07

table Side | sign: F32 {
  left     | 1
  right    | -1
}

// Something that's drawn toward a goal, and overshoots it a little.
data Spring { at: Vec3, velocity: Vec3 = Vec3.zero() }

fn Spring.follow(edit self, goal: Vec3, stiffness: F32, damping: F32) {
  @velocity += ((goal - @at) * stiffness - @velocity * damping) * step_seconds
  @at += @velocity * step_seconds
}

// `strength` runs from 0 for a shuffle to 1 for the hardest stamp.
pub data Stamp { at: Vec3, strength: F32 }

// `at` is the place on the street under its hips. A `turn` of 0 faces the viewer, and `way` is 1 or
// -1, for the way that it spins. `stride` goes from 0 to 1 while the `lifted` foot is in the air,
// and `vigor` is how hard it's dancing, from 0 to 1.
pub type Dancer {
  pub readonly at: Vec3 = Vec3.zero(),
  pub readonly velocity: Vec3 = Vec3.zero(),
  turn: F32 = 0,
  way: F32 = 1,
  pub readonly spin: F32 = 0,
  pub readonly vigor: F32 = 0,
  stride: F32 = 0,
  lifted: Side = :left,
  feet: [Vec3; 2] = [vec3(foot_spread, 0, 0), vec3(-foot_spread, 0, 0)],
  hips: Spring = Spring { at: up * hip_height },
  spine: Spring = Spring { at: up },
  neck: Spring = Spring { at: up },
  arms: [Spring; 2] = [Spring { at: vec3(1, -0.4, 0) }, Spring { at: vec3(-1, -0.4, 0) }],
}

pub fn Dancer.new() -> Dancer { Dancer {} }

// Merely turning to face the viewer isn't spinning.
pub fn Dancer.is_spinning(self) -> Bool { @spin.abs() > turning_speed }

pub fn Dancer.facing(self) -> Vec3 { vec3(sin(@turn), 0, cos(@turn)) }

fn Dancer.toward(self, side: Side) -> Vec3 { vec3(cos(@turn), 0, -sin(@turn)) * side.sign }

// `tug` is a direction in the picture, and a length of 1 is the hardest. Returns the stamp, if a
// foot has just come down.
pub fn Dancer.step(edit self, tug: Vec2) -> Stamp? {
  @vigor = mix(@vigor, smoothstep(0.05, 0.8, tug.length()), 4 * step_seconds)
  @travel(tug)
  @whirl(tug)
  @sway()
  @tread(tug)
}

fn Dancer.travel(edit self, tug: Vec2) {
  goal = vec3(
    clamp(@at.x + tug.x * 1.8, -1, street.length + 0.5),
    0,
    clamp(@at.z + tug.y * 1.8, -street.half_width, street.half_width),
  )
  wanted = (goal - @at) / max((goal - @at).length() / top_speed, 1)
  @velocity = @velocity.mix(wanted, 4 * step_seconds)
  @at += @velocity * step_seconds
}

// When it isn't spinning, the dancer looks half toward the viewer and half where it's going.
fn Dancer.whirl(edit self, tug: Vec2) {
  // A tug that's straight across the street has no way of its own, so the dancer keeps the last.
  if tug.x.abs() > 0.2 { @way = tug.x.sign() }
  wildness = smoothstep(0.6, 0.95, tug.length())
  to_rest = modulo(@velocity.x * 0.8 - @turn + pi, tau) - pi
  wanted = mix(clamp(to_rest * 3, -turning_speed, turning_speed), top_spin * @way, wildness)
  @spin = mix(@spin, wanted, 6 * step_seconds)
  @turn = modulo(@turn + @spin * step_seconds, tau)
}

// The body hops with each stride and rocks over the standing foot. The head and arms lag behind it.
fn Dancer.sway(edit self) {
  hop = 4 * @stride * (1 - @stride) * @vigor
  rock = @toward(@lifted) * -hop
  @hips.follow(up * (hip_height - 0.06 * @vigor + 0.17 * hop) + rock * 0.04, 1400, 50)
  @spine.follow(up + @velocity * 0.1 + rock * 0.13, 120, 12)
  @neck.follow(@spine.at, 90, 8)

  flung = @spin.abs() / top_spin
  for side in Side.all {
    swing = if side == @lifted { hop } else { -hop }
    raised = mix(swing * 0.75 - 0.4, 0.1, flung)
    @arms[Int(side)].follow(vec3(side.sign, raised, -swing * 0.3), 90, 10)
  }
}

// Even the lightest tug moves the dancer, so it has to lift its feet for that too.
fn Dancer.tread(edit self, tug: Vec2) -> Stamp? {
  is_moving = tug.length() > 0 or @vigor > 0.02 or @spin.abs() > 0.3
  for side in Side.all {
    // A foot on the ground stays where it is, unless the dancer is pivoting or shuffling to rest.
    is_in_air = side == @lifted and @stride > 0
    pace = @spin.abs() * 1.5 + (if is_in_air { 22 * @stride } else if is_moving { 0 } else { 3 })
    home = @at + @toward(side) * foot_spread + @velocity * 0.25
    @feet[Int(side)] = @feet[Int(side)].mix(home, pace * step_seconds)
  }

  if is_moving or @stride > 0 { @stride += (1.7 + 0.5 * @vigor) * step_seconds }
  if @stride < 1 { return none }

  stamp = Stamp { at: @feet[Int(@lifted)], strength: @vigor }
  @stride = 0
  @lifted = if @lifted is :left { :right } else { :left }
  stamp
}

// ## The pose

pub fn Dancer.bone(self, limb: Limb) -> Bone {
  match limb {
    :head => Bone(@collar() + reach(:head, @neck.at), -@neck.at, @toward(:left))
    :trunk => Bone(@collar(), -@spine.at, @toward(:left))
    :left_arm => @arm(:left)
    :right_arm => @arm(:right)
    :left_thigh => @leg(:left).0
    :right_thigh => @leg(:right).0
    :left_shin => @leg(:left).1
    :right_shin => @leg(:right).1
  }
}

fn reach(limb: Limb, toward: Vec3) -> Vec3 { toward.normalize_or_zero() * meters(limb.length) }

fn Dancer.collar(self) -> Vec3 { @at + @hips.at + reach(:trunk, @spine.at) }

// An arm's spring is in the body's own terms, so that it turns with the body.
fn Dancer.arm(self, side: Side) -> Bone {
  held = @arms[Int(side)].at
  toward = @toward(:left) * held.x + up * held.y + @facing() * held.z
  Bone(@collar() + @toward(side) * 0.18 - up * 0.06, toward, @facing())
}

// The thigh and the shin. The foot rises slowly and comes down hard, and the knee bends forward as
// far as it has to.
fn Dancer.leg(self, side: Side) -> (Bone, Bone) {
  lift = if side == @lifted { sin(pi * @stride.pow(1.5)) * (0.04 + 0.36 * @vigor) } else { 0 }
  hip = @at + @hips.at + @toward(side) * hip_spread
  to_ankle = @feet[Int(side)] + up * (ankle_height + lift) - hip
  straight = Bone(hip, to_ankle, @toward(:left) - @facing() * (0.5 * side.sign))

  thigh = meters(Limb.left_thigh.length)
  half = min(to_ankle.length() / 2, thigh * 0.97)
  knee = straight.point(vec3(0, (thigh * thigh - half * half).sqrt(), half))
  (Bone(hip, knee - hip, straight.side), Bone(knee, straight.along(2 * half) - knee, straight.side))
}
