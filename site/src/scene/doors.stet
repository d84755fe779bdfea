// The households at their lit doorways, the doorsteps on the snow, and the pennies that fly.
import math { pi }
import shading { Quad, Rgba, Vec2, abs, random, sin, smoothstep, srgb, vec2, vec3 }
import ../motion/bear { Bear }
import ../play/crowd { Villager }
import ../play/parade { Parade }
import ../rules/door { Door, doorstep_reach }
import ../street { project }
import ./people
import ./stroke { Stroke, dot, line }
import ./view { View, box_distance }

// The household stands at the top of some steps, so that it's seen over the crowd.
const sill_height: F32 = 0.45
const sill_z: F32 = -2.3

const cheer_seconds: F32 = 4
const flight_seconds: F32 = 0.9

const frame = srgb(0x2c2340)
const stone = srgb(0x8d8ac0)
const hearth_light = srgb(0xffc46a)
const threshold_light = srgb(0xffb8b0)
const copper = srgb(0xe8793a)
const penny_rim = srgb(0x3a1a10)

fn sill(door: Door) -> Vec2 { project(vec3(door.x, sill_height, sill_z)) }

// `light` is 1 while the door is asking for a figure, and less afterward.
pub data Doorstep { x: F32, light: F32 }

pub fn doorsteps(parade: Parade) -> List<Doorstep> {
  Door.all.map(door => Doorstep {
    x: door.x,
    light: if parade.purse.is_asking(door) { 1 } else { 0.3 },
  })
}

// It goes a little way onto the banks, as the bear's feet can.
const half_size: Vec2 = vec2(doorstep_reach, (street.half_width + 0.3) * street.foreshortening)

pub fn Doorstep.quad(self) -> Quad { Quad.rectangle(vec2(@x, 0), half_size * 2 + 0.1, 0) }

// A patch of light from the door, which has a bright edge.
pub fn Doorstep.color_at(self, at: Vec2, view: View) -> Rgba {
  outside = box_distance(at - vec2(@x, 0), half_size)
  patch = view.cover(outside) * (0.17 - 0.1 * at.y)
  threshold_light.with_alpha(max(patch, view.cover(abs(outside + 0.015) - 0.015) * 0.8) * @light)
}

pub fn doorways() -> List<Stroke> { Door.all.flat_map(door => doorway(sill(door))) }

pub fn households(parade: Parade, time: F32) -> List<Stroke> {
  Door.all.flat_map(door => household(door, cheer(parade, door), time))
}

pub fn glows(parade: Parade) -> List<Stroke> {
  doorsteps(parade).map(step => {
    at = project(vec3(step.x, sill_height + 0.6, sill_z))
    dot(at, 1.5, hearth_light * (0.45 * step.light), :glow)
  })
}

// How hard a household is cheering, from 0 to 1.
fn cheer(parade: Parade, door: Door) -> F32 {
  if parade.giver != door { return 0 }
  smoothstep(0, 0.2, parade.since_gift) * smoothstep(cheer_seconds, 2, parade.since_gift)
}

fn doorway(foot: Vec2) -> List<Stroke> {
  arch = foot - vec2(0, 0.85)
  steps = List.filled_by(4, k => {
    half = vec2(1.2 - 0.12 * F32(k), 0)
    middle = foot + vec2(0, 0.06 + 0.11 * F32(k))
    line(middle - half, middle + half, 0.06, stone * (1 - 0.12 * F32(k)), :round)
  })

  [line(foot, arch, 0.43, frame, :blunt), line(foot, arch, 0.37, hearth_light, :blunt)] + steps
}

// One stands in the doorway, and one to each side, where the bear doesn't hide them.
fn household(door: Door, excitement: F32, time: F32) -> List<Stroke> {
  [-1, 0, 1].flat_map(side => {
    number = 50 + Int(door) * 4 + side * 2
    at = vec3(door.x + F32(side), sill_height, sill_z)
    people.householder(Villager { number, at, excitement }, time)
  })
}

// Each penny of the latest gift is tossed to the bear in its turn.
pub fn pennies(parade: Parade, bear: Bear) -> List<Stroke> {
  door = parade.giver else return []
  var coins = List<Stroke>()
  for k in 0..(parade.purse.gift(door) else 0) {
    flown = (parade.since_gift - F32(k) * 0.04) / flight_seconds
    if not (0 <= flown < 1) { continue }

    hand = sill(door) + vec2(if k % 2 == 0 { -1 } else { 1 }, -0.8)
    arc = vec2((hand.x - door.x) * random(k + 40) * 0.5, -0.6 - 0.6 * random(k)) * sin(flown * pi)
    at = hand.mix(project(bear.waist()), flown) + arc
    coins.extend([dot(at, 0.056, penny_rim), dot(at, 0.044, copper * 1.4, :round)])
  }

  coins
}
