// The bonfire at the end of the street.
import shading {
  Quad, Rgba, Vec2, Vec3, fract, noise, random, rgb, sin, smoothstep, srgb, vec2, vec3,
}
import ../street { project }
import ./stroke { Stroke, dot, line }

const hearth: Vec3 = vec3(street.length + 2.2, 0, -0.2)
const base = project(hearth)
const ember = srgb(0xff6a1e)
const charred = srgb(0x40201a)

pub const flames: Quad = Quad.rectangle(base - vec2(0, 1.3), vec2(2, 2.8), 0)

fn flicker(time: F32) -> F32 { 0.85 + 0.3 * noise(vec2(time * 5, 0)) }

pub fn light_on(place: Vec2, time: F32) -> F32 {
  flicker(time) * 3 / (1 + (place - hearth.xz()).length_squared() * 0.45).powi(2)
}

// The flames are a cone of heat, which rising noise tears into tongues.
pub fn color_at(pixel: Vec2, time: F32) -> Rgba {
  height = base.y - pixel.y
  x = pixel.x - base.x + (noise(vec2(pixel.x, height * 2 - time * 2.6)) - 0.5) * height * 0.3
  tongues = noise(vec2(x * 6, height * 1.6 - time * 3)) * 0.7
    + noise(vec2(x * 13, height * 4 - time * 6)) * 0.3
  heat = 1 - x * x * 2.6 - height * (0.95 - tongues * 0.75)
  color = rgb(0.9, 0.07, 0.02)
    .mix(rgb(1, 0.36, 0.03), smoothstep(0.08, 0.3, heat))
    .mix(rgb(1, 0.85, 0.35), smoothstep(0.38, 0.7, heat))
  color.with_alpha(smoothstep(0, 0.06, heat) * smoothstep(-0.05, 0.12, height))
}

pub fn logs() -> List<Stroke> {
  List.filled_by(7, k => {
    across = F32(k) / 3 - 1
    foot = base + vec2(across * 0.62, 0.14 * (1 - across * across))
    top = base + vec2(across * 0.24 + random(k) * 0.14 - 0.07, -0.3 - random(k + 9) * 0.3)
    Stroke { ..line(foot, top, 0.052, charred, :round), end_radius: 0.028 }
  })
}

pub fn glows(time: F32) -> List<Stroke> {
  sparks = List.filled_by(50, k => {
    age = fract(time * (0.25 + random(k) * 0.25) + random(k + 100))
    line(spark_at(k, age), spark_at(k, age + 0.012), 0.009 * (1 - age), ember * 4)
  })

  sparks + [dot(base - vec2(0, 0.6), 2.2, ember * (0.55 * flicker(time)), :glow)]
}

fn spark_at(spark: Int, age: F32) -> Vec2 {
  base + vec2(
    (random(spark + 200) - 0.5) * (0.5 + age * 1.4) + sin(age * 9 + F32(spark)) * 0.12,
    -0.5 - age * 2.8,
  )
}
