// What the player has in hand: a length of twine, or the ribbon that leads the bear.
import math { pi, tau }
import shading { Rgb, Vec2, direction, saturate, sin, srgb, vec2 }
import ../motion/bear { Bear }
import ../motion/bundle
import ../play/hand { Hand, Haul, snapping_effort }
import ../street { project }
import ./figure
import ./stroke { Stroke }

const ribbon = srgb(0x59e0c5)
const straining = srgb(0xffe9a0)
const dial = srgb(0x1a1c40)

pub fn strokes(hand: Hand, bear: Bear, time: F32) -> List<Stroke> {
  match hand.grasp {
    :open => []
    :heaping => [Stroke { ..stroke.dot(hand.at, 0.2, straining, :mist), opacity: 0.35 }]
    :drawing(from) => rope(from, hand.at, 0.04, figure.slack_twine)
    :hauling(haul) => hauled_twine(hand, haul, bear, time)
    :leading => lead(bear, hand.at)
  }
}

// The ribbon comes out from the side of the bear's waist.
fn lead(bear: Bear, to: Vec2) -> List<Stroke> {
  waist = project(bear.waist())
  from = waist + vec2((to - waist).normalize_or_zero().x * bear.bundle(:trunk).radius() * 0.8, 0)
  rope(from, to, 0.3 * (1.1 - bear.dancer.vigor), ribbon)
}

// Past its limit the twine trembles and glows, more and more until it snaps.
fn hauled_twine(hand: Hand, haul: Haul, bear: Bear, time: F32) -> List<Stroke> {
  cord = bear.costume.twine.loops[haul.index]
  ring = bundle.ring(cord, bear.bone(cord.limb)).map(project)
  knot = ring.min_by(place => (place - hand.at).length()) else panic("a ring is never empty")
  strain = saturate((hand.effort(haul, bear) - 1) / (snapping_effort - 1))
  color = figure.twine_color(cord).mix(straining, strain * strain)
  rope(knot, hand.at, sin(time * 70) * strain * 0.04, color)
    + gauge(hand.at, bundle.tightness(cord), color)
}

const pieces = 24

fn rope(from: Vec2, to: Vec2, sag: F32, color: Rgb) -> List<Stroke> {
  points = List.filled_by(
    pieces + 1,
    k => from.mix(to, F32(k) / pieces) + vec2(0, sin(F32(k) * pi / pieces) * sag),
  )
  List.filled_by(pieces, k => stroke.line(points[k], points[k + 1], 0.012, color, :twine))
    + [stroke.dot(to, 0.03, color, :round)]
}

// A ring that fills clockwise from the top.
fn gauge(center: Vec2, filled: F32, color: Rgb) -> List<Stroke> {
  points =
    List.filled_by(pieces + 1, k => center + direction(F32(k) * tau / pieces - pi / 2) * 0.15)
  List.filled_by(
    pieces,
    k => stroke.line(
      points[k],
      points[k + 1],
      0.017,
      if F32(k) + 0.5 < filled * pieces { color } else { dial },
    ),
  )
}
