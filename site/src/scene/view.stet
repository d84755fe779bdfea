// What every shader knows about the frame, and the few sums that they share.
import shading { Vec2, random, saturate, vec2 }

// `x` is the middle of the window, and `pixel_size` is in meters.
pub data View { x: F32, pixel_size: F32, time: F32 }

// How much of a pixel is covered by a shape whose edge is this far away. Inside, that's negative.
pub fn View.cover(self, distance: F32) -> F32 { saturate(0.5 - distance / @pixel_size) }

// A place in the picture, as a place on a far layer that slides by at only this `pace`.
pub fn View.distant(self, at: Vec2, pace: F32) -> Vec2 { vec2(at.x - @x * (1 - pace), at.y) }

// The distance from a rectangle that's centered on the origin.
pub fn box_distance(at: Vec2, half_size: Vec2) -> F32 {
  max(at.x.abs() - half_size.x, at.y.abs() - half_size.y)
}

// A random number from 0 to 1 for each cell of a grid.
pub fn speckle(cell: Vec2) -> F32 {
  random((cell.x * 997 + cell.y + 4_000_000).to_int_clamped(0, 16_000_000))
}
