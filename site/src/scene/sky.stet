// The dusk sky, and the mountains and forest below it.
import shading { Rgb, Vec2, abs, exp, floor, fract, noise, sin, smoothstep, srgb, vec2 }
import ./view { View, speckle }

const zenith = srgb(0x121a45)
const twilight = srgb(0x47468f)
const afterglow = srgb(0xf59a86)
const moonlight = srgb(0xfff2d6)
const peak = srgb(0xb79cc9)
const slope = srgb(0x5b5799)
const forest = srgb(0x2b3268)
const treeline: F32 = -1.55

pub fn color_at(at: Vec2, view: View) -> Rgb {
  // Half of the picture is below the lowest treetop, and needs no more work.
  if at.y > treeline + view.pixel_size { return forest }

  heavens(view.distant(at, 0.01), view)
    .mix(mountain_color(view.distant(at, 0.08)), view.cover(ridge(view.distant(at, 0.08).x) - at.y))
    .mix(forest, view.cover(treetops(view.distant(at, 0.25).x) - at.y))
}

fn heavens(at: Vec2, view: View) -> Rgb {
  height = -at.y
  clear =
    afterglow.mix(twilight, smoothstep(1.5, 3.2, height)).mix(zenith, smoothstep(2.4, 4, height))
  wisps = noise(at * vec2(0.5, 4) + vec2(view.time * 0.02, 0)) * noise(at * vec2(1.1, 9) + 7)
  cloud = afterglow * (smoothstep(0.25, 0.8, wisps) * smoothstep(3.8, 2.2, height) * 0.45)
  clear + cloud + moonlight * (stars(at, view) * smoothstep(2.6, 3.4, height) + moon(at, view))
}

fn stars(at: Vec2, view: View) -> F32 {
  cell = (at * 6).map(floor)
  luck = speckle(cell)
  star = (cell + 0.15 + vec2(fract(luck * 17), fract(luck * 53)) * 0.7) / 6
  view.cover((at - star).length() - 0.005) * smoothstep(0.6, 1, luck)
    * (0.7 + 0.3 * sin(view.time * 2 + luck * 90))
}

fn moon(at: Vec2, view: View) -> F32 {
  offset = at - vec2(-0.85, -2.95)
  crescent = max(offset.length() - 0.13, 0.12 - (offset - vec2(0.055, -0.035)).length())
  view.cover(crescent) + 0.08 * exp(offset.length() * -4)
}

// A zigzag that goes from 0 up to 1 and back in each unit.
fn zigzag(x: F32) -> F32 { 1 - abs(fract(x) - 0.5) * 2 }

// Where the mountains meet the sky, before it's roughened.
fn peaks(x: F32) -> F32 {
  -1.8 - zigzag(x * 0.41 + 0.1) * 0.55 - zigzag(x * 0.17 + 0.8) * 0.4
}

fn ridge(x: F32) -> F32 {
  peaks(x) + noise(vec2(x * 4, 8)) * 0.1 + noise(vec2(x * 14, 1)) * 0.03
}

fn mountain_color(at: Vec2) -> Rgb {
  below = at.y - peaks(at.x)
  spur = at.x + (zigzag(at.y * 4.3) * 0.5 + zigzag(at.y * 11 + at.x) * 0.2 - 0.5) * below
  faces_west = smoothstep(0, 0.002, peaks(spur - 0.01) - peaks(spur + 0.01))
  slope.mix(peak, smoothstep(-1.75, -2.5, at.y) * (0.15 + 0.8 * faces_west))
}

fn treetops(x: F32) -> F32 {
  fir = zigzag(x * 9) * (0.1 + 0.14 * speckle(vec2(floor(x * 9), 0)))
  treeline - noise(vec2(x * 0.5, 5)) * 0.45 - fir
}
