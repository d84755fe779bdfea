// Paints the villagers, their lanterns and the drummer.
import math { pi }
import shading { Rgb, Vec2, abs, mix, random, saturate, sin, srgb, vec2 }
import ../play/crowd { Crowd, Villager }
import ../street { project }
import ./stroke { Stroke, dot, line }

const coats: List<Rgb> = [
  srgb(0x9c2f42), srgb(0x24707a), srgb(0x6a3f8c), srgb(0x2f4f9c), srgb(0x3f7048), srgb(0xa85a48),
]

const knits: List<Rgb> = [
  srgb(0xe6dcea), srgb(0xd8484a), srgb(0x58b8b0), srgb(0xe08aa8), srgb(0x7c9ce8),
]

const skins: List<Rgb> = [srgb(0xe8b49a), srgb(0xd49a7c), srgb(0xe8b49a), srgb(0x9a6448)]
const boots = srgb(0x1e1a34)
const unlit = srgb(0x585880)
const drum_skin = srgb(0xe8dcc8)

// The crowd is dimmed, so that the bear stands out from it. A lantern makes its own light.
const dusk = shading.rgb(0.5, 0.48, 0.68)
const candle = srgb(0xffa458) / dusk

// `since_stamp` is in seconds, and keeps the drummer in time with the bear.
pub fn strokes(crowd: Crowd, time: F32, since_stamp: F32) -> List<Stroke> {
  crowd.villagers.sorted_by(villager => villager.at.z).flat_map(villager => {
    placed(villager, time, body(villager, time) + arms_and_lantern(villager, time))
  }) + placed(crowd.drummer, time, body(crowd.drummer, time) + drum(since_stamp))
}

// Someone at a doorway, who has no lantern, and so cheers with both arms.
pub fn householder(villager: Villager, time: F32) -> List<Stroke> {
  arms = free_arm(villager, time, -1) + free_arm(villager, time, 1)
  placed(villager, time, body(villager, time) + arms)
}

// A lantern flares up as it's lit.
pub fn glows(crowd: Crowd, time: F32) -> List<Stroke> {
  crowd.villagers.filter(villager => villager.lantern > 0).flat_map(villager => {
    radius = 0.45 * villager.lantern + 0.7 * sin(villager.lantern * pi)
    placed(villager, time, [dot(lantern_at(villager, time), radius, candle * 0.6, :glow)])
  })
}

// The rest of this file draws someone who is a meter tall and stands at the origin. This moves such
// strokes to where the villager is, and makes every third one a child.
fn placed(villager: Villager, time: F32, parts: [Stroke]) -> List<Stroke> {
  height =
    (if villager.number % 3 == 2 { 0.66 } else { 0.94 }) + random(villager.number + 300) * 0.14
  hop = abs(beat(villager, time)) * (villager.excitement * 0.16 + villager.gait * 0.025)
  feet = project(villager.at) - vec2(0, hop)
  parts.map(part => Stroke {
    ..part,
    from: feet + part.from * height,
    to: feet + part.to * height,
    color: part.color * dusk,
    radius: part.radius * height,
    end_radius: part.end_radius * height,
  })
}

fn beat(villager: Villager, time: F32) -> F32 { sin(time * 6.5 + F32(villager.number) * 1.7) }

fn pick(colors: [Rgb], villager: Villager) -> Rgb { colors[villager.number % colors.size] }

// Those who wait look up the street for the bear, and those who follow look after it.
fn facing(villager: Villager) -> F32 { mix(-1, 1, villager.lantern) }

fn body(villager: Villager, time: F32) -> List<Stroke> {
  (knit, look) = (pick(knits, villager), facing(villager))
  stride = beat(villager, time) * villager.gait * 0.11
  head = vec2(sin(time * 1.1 + F32(villager.number)) * 0.012, -0.8)
  bobble = head + vec2(look * -0.05, -0.2)
  [
    line(vec2(-0.05, -0.3), vec2(-0.05 + stride, -0.03), 0.036, boots),
    line(vec2(0.05, -0.3), vec2(0.05 - stride, -0.03), 0.036, boots),
    Stroke {
      ..line(vec2(0, -0.2), vec2(0, -0.63), 0.17, pick(coats, villager), :blunt),
      end_radius: 0.1,
    },
    line(vec2(look * -0.05, -0.69), vec2(look * -0.08, -0.52), 0.026, knit * 0.7),
    line(vec2(-0.06, -0.7), vec2(0.06, -0.7), 0.036, knit, :round),
    dot(head, 0.092, pick(skins, villager), :round),
    dot(head + vec2(look * 0.025 - 0.03, 0.005), 0.011, boots),
    dot(head + vec2(look * 0.025 + 0.03, 0.005), 0.011, boots),
    Stroke { ..line(head - vec2(0, 0.03), bobble, 0.105, knit * 0.8, :blunt), end_radius: 0.02 },
    dot(bobble, 0.032, knits[0], :round),
  ]
}

fn lantern_at(villager: Villager, time: F32) -> Vec2 {
  sway = sin(time * 3 + F32(villager.number)) * 0.02
  vec2(facing(villager) * 0.22 + sway, mix(-0.22, -1.12, villager.lantern))
}

// `side` is -1 for the arm on the left of the picture, and 1 for the other.
fn free_arm(villager: Villager, time: F32, side: F32) -> List<Stroke> {
  cheer = saturate(villager.excitement * 4)
  waving = vec2(
    side * (0.17 + sin(cheer * 2.6) * 0.12) + beat(villager, time) * cheer * 0.05,
    mix(-0.38, -0.86, cheer),
  )
  [
    line(vec2(side * 0.08, -0.62), waving, 0.034, pick(coats, villager) * 0.7),
    dot(waving, 0.036, pick(knits, villager)),
  ]
}

fn arms_and_lantern(villager: Villager, time: F32) -> List<Stroke> {
  (sleeve, look) = (pick(coats, villager) * 0.7, facing(villager))
  lantern = lantern_at(villager, time)
  holding = vec2(look * 0.19, mix(-0.4, -0.62, villager.lantern))
  free_arm(villager, time, -look) + [
    line(vec2(look * 0.08, -0.62), holding, 0.034, sleeve),
    line(holding, lantern, 0.008, boots),
    dot(holding, 0.036, pick(knits, villager)),
    line(lantern - vec2(0, 0.055), lantern + vec2(0, 0.055), 0.028, boots),
    dot(lantern, 0.066, unlit.mix(candle, villager.lantern), :round),
  ]
}

fn drum(since_stamp: F32) -> List<Stroke> {
  raised = sin(min(since_stamp / 0.47, 1) * pi)
  center = vec2(0.17, -0.42)
  hand = vec2(-0.06, -0.45 - raised * 0.08)
  beater = hand + shading.direction(0.1 - raised * 1.3) * 0.22
  [
    dot(center, 0.21, knits[1], :round),
    dot(center, 0.175, drum_skin, :round),
    line(vec2(-0.04, -0.62), hand, 0.034, boots * 3),
    line(hand, beater, 0.011, boots),
    dot(beater, 0.036, coats[0], :round),
  ]
}
