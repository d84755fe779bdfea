// The street lamps, and the bunting that hangs between them.
import math { pi }
import shading { Rgb, Vec2, modulo, sin, srgb, vec2, vec3 }
import ../street { project }
import ./stroke { Stroke, dot, line }

const first_x: F32 = 2.6
const spacing: F32 = 5.6
const post_z: F32 = -2.1
const height: F32 = 1.85
const flags_in_a_span = 26

const iron = srgb(0x1b1a38)
const glass = srgb(0xf0c8a8)
const flame = srgb(0xffb45c)
const flag_colors: List<Rgb> = [srgb(0xc8404c), srgb(0xd8d0e8), srgb(0x2f9488), srgb(0x4a68c0)]

// The light from the nearest lamp, at a place on the ground.
pub fn light_on(place: Vec2) -> F32 {
  offset = vec2(
    modulo(place.x - first_x + spacing / 2, spacing) - spacing / 2,
    (place.y - post_z - 0.5) * 0.7,
  )
  shading.smoothstep(spacing / 2, 0, offset.length()).powi(2)
}

// The foot of each post, from well before the start to well past the bonfire.
const posts: List<Vec2> =
  List.filled_by(11, k => project(vec3(first_x + F32(k - 3) * spacing, 0, post_z)))

pub fn strokes(time: F32) -> List<Stroke> {
  posts.flat_map(foot => bunting(foot, time)) + posts.flat_map(lamp)
}

pub fn glows() -> List<Stroke> {
  posts.map(foot => dot(foot - vec2(0, height), 0.75, flame * 0.7, :glow))
}

fn lamp(foot: Vec2) -> List<Stroke> {
  light = foot - vec2(0, height)
  [
    Stroke { ..line(foot, light, 0.028, iron), end_radius: 0.014 },
    line(foot, foot - vec2(0, 0.2), 0.042, iron),
    Stroke { ..line(light - vec2(0, 0.04), light + vec2(0, 0.06), 0.07, glass), end_radius: 0.045 },
    line(light - vec2(0.075, 0.095), light + vec2(0.075, -0.095), 0.02, iron),
    Stroke { ..line(light - vec2(0, 0.125), light - vec2(0, 0.22), 0.04, iron), end_radius: 0.004 },
  ]
}

fn bunting(foot: Vec2, time: F32) -> List<Stroke> {
  var cloth = List<Stroke>()
  for flag in 0..flags_in_a_span {
    (from, to) = (on_string(foot, flag, time), on_string(foot, flag + 1, time))
    top = from.mix(to, 0.5)
    tip = top + (to - from).perpendicular() * 0.7 + vec2(sin(time * 2.3 + top.x * 2) * 0.02, 0)
    cloth.push(Stroke {
      ..line(top, tip, 0.06, flag_colors[flag % flag_colors.size], :blunt),
      end_radius: 0.003,
    })

    cloth.push(line(from, to, 0.005, iron))
  }

  cloth
}

fn on_string(foot: Vec2, flag: Int, time: F32) -> Vec2 {
  share = F32(flag) / flags_in_a_span
  sag = sin(share * pi) * (0.38 + 0.015 * sin(time + foot.x))
  foot + vec2(share * spacing, 0.16 - height + sag)
}
