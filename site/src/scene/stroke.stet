// The brush that paints the bear and everything else that moves: a line with round ends.
import shading { Quad, Rgb, Rgba, Vec2, abs, fract, mix, saturate, sin, smoothstep, vec2 }

// `round` is shaded like a cylinder, and `ear` is a straw that still has its grain. A `blunt`
// stroke starts with a straight edge. `mist` and `glow` fade toward their edges.
pub type Finish = flat | round | straw | ear | twine | blunt | mist | glow

pub data Stroke {
  from: Vec2,
  to: Vec2,
  radius: F32,
  end_radius: F32,
  color: Rgb,
  finish: Finish = :flat,
  opacity: F32 = 1,
}

pub fn line(from: Vec2, to: Vec2, radius: F32, color: Rgb, finish: Finish = :flat) -> Stroke {
  Stroke { from, to, radius, end_radius: radius, color, finish }
}

pub fn dot(at: Vec2, radius: F32, color: Rgb, finish: Finish = :flat) -> Stroke {
  line(at, at, radius, color, finish)
}

// A straw darkens this much around it, so that it stands out from those beneath.
const straw_shadow: F32 = 0.007

fn Stroke.heading(self) -> Vec2 { (@to - @from).normalize() else vec2(0, 1) }

// This is never 0, even for a dot.
fn Stroke.length(self) -> F32 { max((@to - @from).length(), 0.0001) }

// How far along the stroke its nearest place to a point is, from 0 to 1.
fn Stroke.share_along(self, at: Vec2) -> F32 { saturate((at - @from).dot(@heading()) / @length()) }

pub fn Stroke.quad(self, pixel_size: F32) -> Quad {
  margin = max(@radius, @end_radius) + straw_shadow * 2 + pixel_size
  Quad {
    center: @from.mix(@to, 0.5),
    across: (@to - @from) / 2 + @heading() * margin,
    down: @heading().perpendicular() * margin,
  }
}

// How far a place is outside the stroke's edge. Inside, that's negative.
pub fn Stroke.gap_to(self, at: Vec2) -> F32 {
  along = @share_along(at)
  (at - @from.mix(@to, along)).length() - mix(@radius, @end_radius, along)
}

pub fn Stroke.color_at(self, at: Vec2, pixel_size: F32) -> Rgba {
  (length, along) = (@length(), @share_along(at))
  offset = at - @from.mix(@to, along)
  radius = mix(@radius, @end_radius, along)
    + (if @finish is :ear { ear_bulge((1 - along) * length) } else { 0 })
  outside = offset.length() - radius

  // A stroke that's thinner than a pixel is fainter, so that it doesn't flicker.
  cover = saturate(0.5 - outside / pixel_size) * saturate(2 * radius / pixel_size) * @opacity
  lit = @color * (1 - 0.4 * offset.dot(vec2(0.5, 0.85)) / max(radius, offset.length()))
  match @finish {
    :flat => @color.with_alpha(cover)
    :round => lit.with_alpha(cover)
    :straw | :ear => {
      shadow = smoothstep(straw_shadow, 0, outside) * 0.26 * (1 - cover)
      lit.mix(@color * @color * 0.15, shadow / max(cover + shadow, 0.001))
        .with_alpha(cover + shadow)
    }
    :twine => {
      twist = sin((along * length + offset.cross(@heading())) * 260)
      (lit * (0.85 + 0.3 * twist)).with_alpha(cover)
    }
    :blunt => @color.with_alpha(cover * saturate((at - @from).dot(@heading()) / pixel_size))
    :glow => @color.with_alpha(saturate(-outside / radius).powi(3) * @opacity)
    :mist => @color.with_alpha(smoothstep(0, -radius, outside) * @opacity)
  }
}

fn ear_bulge(from_tip: F32) -> F32 {
  kernels = 0.6 + 0.8 * abs(fract(from_tip * 60) - 0.5)
  0.0075 * kernels * smoothstep(0.11, 0.085, from_tip) * smoothstep(-0.02, 0.05, from_tip)
}
