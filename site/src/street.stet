// The street that the parade goes down. Places are in meters: x runs along the street, y is the
// height above the snow, and z comes toward the viewer. The picture is flat, so z only moves a
// thing down the screen and settles what it's painted over.
import shading { Vec2, Vec3, vec2, vec3 }

pub const step_seconds: F32 = 1.0 / 60.0
pub const up: Vec3 = vec3(0, 1, 0)
pub const gravity: Vec3 = vec3(0, -9.81, 0)

// The parade starts where x is 0, and ends at the bonfire.
pub const length: F32 = 32
pub const half_width: F32 = 1.3

// Beyond the road there are banks of snow, which reach this far from its middle.
pub const bank_top: F32 = 2.1

// A meter across the street takes up this much of the picture's height.
pub const foreshortening: F32 = 0.34

// Where a place is in the picture, whose y runs down.
pub fn project(place: Vec3) -> Vec2 { vec2(place.x, place.z * foreshortening - place.y) }

pub fn ground_under(place: Vec3) -> Vec3 { vec3(place.x, 0, place.z) }
