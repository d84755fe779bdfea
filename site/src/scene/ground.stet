// The snowy street, trodden down to the cobbles in the middle and banked up at the sides.
import shading { Rgb, Rgba, Vec2, abs, floor, fract, noise, sin, smoothstep, srgb, vec2 }
import ../street
import ./view { View, speckle }
import ./lamps
import ./bonfire

const fresh_snow = srgb(0xa9b0e6)
const snow_shadow = srgb(0x767dc0)
const trodden = srgb(0x4e5594)
const cobble = srgb(0x363a6e)
const warm_light: Rgb = shading.rgb(1.7, 0.65, -0.2)

pub fn color_at(at: Vec2, view: View) -> Rgba {
  crest = -0.76 - noise(vec2(at.x * 0.9, 0)) * 0.1
  if at.y < crest - view.pixel_size { return shading.transparent }

  place = vec2(at.x, at.y / street.foreshortening)
  verge =
    abs(place.y) - street.half_width + noise(place * 1.6) * 0.35 + noise(place * 7) * 0.1 - 0.45
  color = road(place).mix(bank(place, view), smoothstep(-0.08, 0.04, verge))
  light = lamps.light_on(place) + bonfire.light_on(place, view.time)
  (color + color * warm_light * light).with_alpha(view.cover(crest - at.y))
}

// The bear's shadow on the street.
pub fn shadow_at(uv: Vec2) -> Rgba {
  (cobble * 0.25).with_alpha(0.7 * smoothstep(0.5, 0.1, (uv - 0.5).length()))
}

fn road(place: Vec2) -> Rgb {
  row = floor(place.y * 5.5)
  across = vec2(place.x * 5 + row * 0.37, place.y * 5.5)
  stone = smoothstep(0.5, 0.38, (across.map(fract) - 0.5).length())
    * (0.5 + 0.5 * speckle(across.map(floor)))
  slush = noise(place * vec2(0.7, 1.4)) * 0.55
    + noise(place * vec2(3, 6)) * 0.3
    + noise(place * vec2(22, 14)) * 0.15
  trodden
    .mix(cobble, stone)
    .mix(trodden.mix(snow_shadow, slush * 0.6), smoothstep(0.42, 0.6, slush))
}

fn bank(place: Vec2, view: View) -> Rgb {
  drifts = place * vec2(0.8, 1.3)
  facing = noise(drifts) - noise(drifts + vec2(-0.15, -0.25))
  luck = speckle((place * vec2(110, 38)).map(floor))
  glint = smoothstep(0.994, 1, luck) * max(sin(view.time * 1.5 + view.x * 4 + luck * 5000), 0)
  snow_shadow.mix(fresh_snow, smoothstep(-0.35, 0.2, facing)) + shading.gray(glint * 0.5)
}
