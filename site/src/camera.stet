// The part of the street that's in the window.
import shading { Camera2d, Vec2, mix, vec2 }
import ./street { step_seconds }

// The middle of the street is this far down the window, unless it has to clear the tools.
const usual_level: F32 = 0.77

// `x` is the middle of the window, and `height` is how many meters it shows from top to bottom.
// `aspect` is its width over its height. The page's words have `covered` that share of its top, and
// the hint and the tools have `covered_below` that share of its bottom.
pub data Camera {
  x: F32 = 0,
  height: F32,
  street_level: F32 = usual_level,
  aspect: F32 = 1.6,
  covered: F32 = 0,
  covered_below: F32 = 0,
}

// A narrow window shows more height, so that the bear's arms still fit.
pub fn Camera.size(self) -> Vec2 { vec2(@aspect, 1) * (@height * max(0.7 / @aspect, 1)) }

// The least `height` at which something this far up the picture is clear of the page's words. In a
// window so small that they nearly fill it, there's no such height.
pub fn Camera.height_to_show(self, top: F32) -> F32 {
  top / max(usual_level - @covered, 0.2) * @height / @size().y
}

pub fn Camera.view(self) -> Camera2d {
  Camera2d { top_left: vec2(@x, 0) - @size() * vec2(0.5, @street_level), size: @size() }
}

// `uv` runs from (0, 0) to (1, 1) across the window.
pub fn Camera.from_window(self, uv: Vec2) -> Vec2 { @view().top_left + @size() * uv }

pub fn Camera.can_see(self, x: F32, margin: F32 = 0) -> Bool {
  (x - @x).abs() < @size().x / 2 + margin
}

pub fn Camera.glide_to(edit self, x: F32, height: F32, level: F32 = usual_level) {
  @x = mix(@x, x, 2.5 * step_seconds)
  @height = mix(@height, height, 2.5 * step_seconds)
  @street_level = mix(@street_level, level, 2.5 * step_seconds)
}

// Glides to a view in which all of the picture from `top` down to `bottom` is clear of the header
// and the footer. It raises the street first, and only draws back beyond `height` if it must.
pub fn Camera.glide_to_fit(edit self, x: F32, height: F32, top: F32, bottom: F32) {
  stretch = @size().y / @height
  shown = max(height * stretch, (bottom - top) / max(1 - @covered - @covered_below, 0.1))
  @glide_to(x, shown / stretch, level: min(usual_level, 1 - @covered_below - bottom / shown))
}

expect Camera { x: 3, height: 4, aspect: 2 }.from_window(vec2(1, 0.77)) == vec2(7, 0)
expect Camera { height: 4, aspect: 0.35 }.size() == vec2(2.8, 8)
