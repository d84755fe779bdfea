// Where a limb is, and which way it's turned.
import shading { Vec3 }

// `axis` runs down the limb from `origin`, and `side` and `front` are at right angles to it. Bones
// can be subtracted, so the same record holds a limb's velocity or its acceleration.
pub data Bone { origin: Vec3, axis: Vec3, side: Vec3, front: Vec3 }
pub Bone is vector

// A bone that points along `toward`, and has its side as near to `side` as it can.
pub fn Bone.new(origin: Vec3, toward: Vec3, side: Vec3) -> Bone {
  axis = toward.normalize_or_zero()
  front = axis.cross(side).normalize_or_zero()
  Bone { origin, axis, side: front.cross(axis), front }
}

// In a bone's own terms, x is to its side, y is to its front, and z is down the limb.
pub fn Bone.direction(self, local: Vec3) -> Vec3 {
  @side * local.x + @front * local.y + @axis * local.z
}

pub fn Bone.point(self, local: Vec3) -> Vec3 { @origin + @direction(local) }

pub fn Bone.along(self, distance: F32) -> Vec3 { @origin + @axis * distance }

pub fn meters(millimeters: Int) -> F32 { F32(millimeters) / 1000 }
