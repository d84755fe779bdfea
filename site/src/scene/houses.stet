// A row of half-timbered houses, which stands well behind the street.
import shading {
  Quad, Rgb, Rgba, Vec2, abs, floor, fract, mix, noise, random, sin, smoothstep, srgb, vec2,
}
import ../rules/door { Door }
import ./stroke { Stroke }
import ./view { View, box_distance, speckle }

// The row slides by at this share of the street's pace.
const pace: F32 = 0.6
const doorstep_y: F32 = -0.84
const bay: Vec2 = vec2(0.27, 0.4)

const plasters: List<Rgb> = [
  srgb(0x8a7aa0), srgb(0x8c5068), srgb(0x4f6c94), srgb(0x9a7a80), srgb(0x4b7280),
]

const timber = srgb(0x2c2340)
const roof_snow = srgb(0xc3c4f0)
const candlelight = srgb(0xffc46a)
const dark_glass = srgb(0x2c3568)
const smoke = srgb(0xb7aed6)

// A house's walls are a grid of bays, and `pitch` is the slope of its roof.
pub data House { x: F32, bays: F32, storeys: F32, pitch: F32, plaster: Rgb, number: F32 }

const village: List<House> = build_village()

fn build_village() -> List<House> {
  var houses = List<House>()
  var x: F32 = -16
  for number in 0..36 {
    is_church = number % 11 == 1
    bays: F32 = if is_church or random(number) < 0.45 { 3 } else { 5 }
    houses.push(House {
      x: x + bays * bay.x / 2,
      bays,
      storeys: if is_church { 3 } else if random(number + 50) < 0.3 { 1 } else { 2 },
      pitch: if is_church { 3 } else { mix(0.85, 1.35, random(number + 100)) },
      plaster: plasters[number * 3 % plasters.size],
      number: F32(number),
    })

    x += bays * bay.x + mix(0.14, 0.6, random(number + 150))
  }

  houses
}

// The households that ask for a figure live right on the street, so their houses keep pace with it.
const on_street: List<House> = Door.all.map(door => House {
  x: door.x,
  bays: 9,
  storeys: 4,
  pitch: 0.55,
  plaster: plasters[Int(door)] * 1.5,
  number: F32(40 + Int(door)),
})

// The houses, where they appear from this view.
pub fn seen_from(view: View) -> List<House> {
  village.map(house => House { ..house, x: house.x + view.x * (1 - pace) }) + on_street
}

fn House.half_width(self) -> F32 { @bays * bay.x / 2 }

fn House.height(self) -> F32 { @storeys * bay.y + @half_width() * @pitch }

// The chimney's top, measured upward from the doorstep. The church's is hidden inside its spire.
fn House.chimney(self) -> Vec2 {
  if @pitch > 2 { vec2(0, 0.5) } else { vec2(@half_width() * 0.55, @height() - 0.03) }
}

pub fn House.quad(self) -> Quad {
  size = vec2(@half_width() * 2 + 0.4, @height() + 0.6)
  Quad.rectangle(vec2(@x, doorstep_y + 0.15 - size.y / 2), size, 0)
}

pub fn House.color_at(self, pixel: Vec2, view: View) -> Rgba {
  at = vec2(pixel.x - @x, doorstep_y - pixel.y)
  above_roof = (at.y - @height() + abs(at.x) * @pitch) / vec2(1, @pitch).length()
  wall = max(abs(at.x) - @half_width(), above_roof)
  past_eaves = abs(at.x) - @half_width() - 0.09
  rafters = max(abs(above_roof) - 0.025, past_eaves)
  snow = max(abs(above_roof - 0.05) - 0.025 - noise(at * 9 + @number) * 0.022, past_eaves - 0.02)
  stack = box_distance(at - @chimney() + vec2(0, 0.3), vec2(0.06, 0.3))
  cap = box_distance(at - @chimney(), vec2(0.075, 0.022))

  shaded_wall = @wall_color(at, view) * mix(0.55, 1, smoothstep(0, -0.16, above_roof))
  color = (timber * 1.8)
    .mix(shaded_wall, view.cover(wall))
    .mix(timber, view.cover(rafters))
    .mix(roof_snow * (if at.x < 0 { 1 } else { 0.72 }), view.cover(min(snow, max(cap, -wall))))
  color.with_alpha(view.cover(min(min(wall, rafters), min(snow, min(stack, cap)))))
}

// Every other bay has a window, and those between have a slanting brace.
fn House.wall_color(self, at: Vec2, view: View) -> Rgb {
  cell = vec2(floor(at.x / bay.x + 0.5), floor(at.y / bay.y))
  center = (cell + vec2(0, 0.5)) * bay
  inside = at - center
  has_window =
    fract((cell.x + cell.y) / 2) > 0.25 and center.y + 0.2 < @height() - abs(center.x) * @pitch
  frame = -box_distance(inside, bay / 2 - 0.014)
  brace = if has_window {
    1
  } else {
    abs(inside.x * at.x.sign() + inside.y * bay.x / bay.y) - 0.014
  }

  wall = (@plaster * (0.5 + 0.12 * noise(at * 7))).mix(timber, view.cover(min(frame, brace)) * 0.85)
  if not has_window { return wall }

  luck = speckle(cell + vec2(@number * 9, 0))
  lit = smoothstep(0.25, 0.3, luck) * (0.55 + 0.4 * luck + 0.06 * sin(view.time * 3 + luck * 40))
  pane = box_distance(inside.abs() - vec2(0.038, 0.055), vec2(0.03, 0.047))
  glow = candlelight * (lit * 0.13 * smoothstep(0.16, 0.04, (inside * vec2(1.2, 0.8)).length()))
  (wall + glow)
    .mix(timber, view.cover(pane - 0.014))
    .mix(
      dark_glass.mix(candlelight * shading.rgb(1.1, 1 - inside.y * 3, 1 - inside.y * 7), lit),
      view.cover(pane),
    )
}

// Each puff rises from a chimney, swells and fades, and then starts again.
pub fn smoke_from(houses: [House], time: F32) -> List<Stroke> {
  houses.flat_map(house => List.filled_by(7, puff => {
    age = fract(time * 0.09 + F32(puff) / 7 + house.number * 0.37)
    drift = vec2(age * age * 0.5 + sin(age * 7 + house.number) * 0.04, -age * 0.8)
    at = vec2(house.x + house.chimney().x, doorstep_y - house.chimney().y) + drift
    Stroke {
      ..stroke.dot(at, 0.06 + age * 0.2, smoke, :mist),
      opacity: 0.4 * (1 - age) * smoothstep(0, 0.1, age),
    }
  }))
}
