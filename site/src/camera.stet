// The part of the street that's in the window.
import shading { Camera2d, Vec2, mix, vec2 }
import ./street { step_seconds }

// The middle of the street is this far down the window, unless it has to clear the tools.
const usual_level: F32 = 0.77

// `aspect` is the window's width over its height. The page's words have `covered` that share of its
// top, and the hint and the tools have `covered_below` that share of its bottom.
pub data Window { aspect: F32 = 1.6, covered: F32 = 0, covered_below: F32 = 0 }

// `x` is the middle of the window, and `height` is how many meters it shows from top to bottom.
pub data Shot { x: F32 = 0, height: F32, street_level: F32 = usual_level }

pub fn Shot.glide_to(edit self, goal: Shot) {
  @x = mix(@x, goal.x, 2.5 * step_seconds)
  @height = mix(@height, goal.height, 2.5 * step_seconds)
  @street_level = mix(@street_level, goal.street_level, 2.5 * step_seconds)
}

pub data Camera { window: Window, shot: Shot }

// A narrow window shows more height, so that the bear's arms still fit.
pub fn Camera.size(self) -> Vec2 {
  vec2(@window.aspect, 1) * (@shot.height * max(0.7 / @window.aspect, 1))
}

// The least height of a shot in which something this far up the picture is clear of the page's
// words. In a window so small that they nearly fill it, there's no such height.
pub fn Camera.height_to_show(self, top: F32) -> F32 {
  top / max(usual_level - @window.covered, 0.2) * @shot.height / @size().y
}

pub fn Camera.view(self) -> Camera2d {
  Camera2d { top_left: vec2(@shot.x, 0) - @size() * vec2(0.5, @shot.street_level), size: @size() }
}

// `uv` runs from (0, 0) to (1, 1) across the window.
pub fn Camera.from_window(self, uv: Vec2) -> Vec2 { @view().top_left + @size() * uv }

pub fn Camera.can_see(self, x: F32, margin: F32 = 0) -> Bool {
  (x - @shot.x).abs() < @size().x / 2 + margin
}

// Changes a shot so that all of the picture from `top` down to `bottom` is clear of the header and
// the footer. It raises the street first, and only draws back if it must.
pub fn Camera.fit(self, wanted: Shot, top: F32, bottom: F32) -> Shot {
  stretch = @size().y / @shot.height
  clear = max(1 - @window.covered - @window.covered_below, 0.1)
  shown = max(wanted.height * stretch, (bottom - top) / clear)
  level = min(wanted.street_level, 1 - @window.covered_below - bottom / shown)
  Shot { x: wanted.x, height: shown / stretch, street_level: level }
}

test "a place in the window is found in the picture" {
  camera = Camera { window: Window { aspect: 2 }, shot: Shot { x: 3, height: 4 } }
  expect camera.from_window(vec2(1, 0.77)) == vec2(7, 0)
}

expect Camera { window: Window { aspect: 0.35 }, shot: Shot { height: 4 } }.size() == vec2(2.8, 8)
