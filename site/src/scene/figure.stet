// Paints the bear from back to front: the dancer's clothes, the straw and the twine.
import shading { Rgb, Vec3, direction, saturate, smoothstep, srgb, vec3 }
import ../motion/bear { Bear }
import ../motion/bone { meters }
import ../motion/bundle
import ../motion/stalk { Stalk }
import ../rules/bale
import ../rules/body { Limb }
import ../rules/twine { Loop }
import ../street { project, up }
import ./layers { Layers, Slot }
import ./mask
import ./straw
import ./stroke { Stroke }
import ./veil

const coat = srgb(0x1f6b62)
const trousers = srgb(0x3c3550)
const leather = srgb(0x33211f)
const wool = srgb(0xb8322c)
pub const slack_twine = srgb(0xeee9e0)
const taut_twine = srgb(0xe01820)

// Twine is painted just outside a bundle's outermost layer, which is 1.
const loop_layer: F32 = 1.1

// The bear, and the straws that are in the air around it. `loop_slots` says where each loop's
// twine is among the `layers`, so that the hand can tell what's painted over it.
pub data Painting { layers: Layers, loop_slots: List<List<Slot>> }

pub fn strokes(bear: Bear) -> List<Stroke> {
  Painting { layers, .. } = take paint(bear)
  layers.far_to_near()
}

pub fn paint(bear: Bear) -> Painting {
  var layers = Layers(bear.dancer.at.z + 0.7)
  for limb in Limb.all {
    for part in clothes(bear, limb) { layers.add(depth_of(bear, limb), part) }
  }

  // The mask stands proud of the straw, so it's still in front when the head is side on.
  face_depth =
    depth_of(bear, :head) + depth_in_bundle(bear.bone(:head).front + vec3(0, 0, 0.25), 1.2)
  for part in mask.strokes(bear) { layers.add(face_depth, part) }

  var is_painted = List.filled(bale.size, false), loop_slots = List<List<Slot>>()
  for index, straws in veil.veils(bear) {
    cord = bear.costume.twine.loops[index]
    loop_slots.push(add_loop(edit layers, bear, cord))
    for id in straws {
      add_over_loop(edit layers, bear, cord, bear.stalks[id])
      is_painted[id] = true
    }
  }

  add_straws(edit layers, bear, is_painted)
  Painting { layers, loop_slots }
}

fn add_straws(edit layers: Layers, bear: Bear, is_painted: [Bool]) {
  bones = Limb.all.map(limb => bear.bone(limb))
  depths = Limb.all.map(limb => depth_of(bear, limb))
  for id, stalk in bear.stalks {
    if is_painted[id] { continue }
    if bear.costume.seats[id] is some(seat) {
      outward = stalk.outward(bones[Int(seat.limb)])
      depth = depths[Int(seat.limb)] + depth_in_bundle(outward, stalk.grain.layer)
      light = straw.light_in_bundle(stalk, outward, stalk.grain.layer)
      layers.add(depth, straw.stroke_of(stalk, light))
    } else if not stalk.is_lying {
      layers.add(depth_at(stalk.pose.center), straw.stroke_of(stalk, 1.1))
    }
  }
}

// Straw overlaps like thatch, so up to the chest, a higher place counts as nearer.
fn depth_at(place: Vec3) -> F32 { place.z + min(place.y, 1.2) * 0.9 }

fn depth_of(bear: Bear, limb: Limb) -> F32 {
  depth_at(bear.bone(limb).along(meters(limb.length) / 2)) + (if limb is :head { 0.1 } else { 0 })
}

// On the near side of a limb the outer layers cover the inner ones, and on the far side it's the
// other way round.
fn depth_in_bundle(outward: Vec3, layer: F32) -> F32 {
  nearness = outward.z + outward.y * street.foreshortening
  (nearness * 8).clamp(-1, 1) * layer * 0.1
}

fn clothes(bear: Bear, limb: Limb) -> List<Stroke> {
  bone = bear.bone(limb)
  end = bone.along(meters(limb.length))
  sleeve = Stroke {
    from: project(bone.origin),
    to: project(end),
    radius: bundle.bare_radius(limb, 0),
    end_radius: bundle.bare_radius(limb, limb.length),
    color: coat,
    finish: :round,
  }

  match limb {
    :head => [Stroke { ..sleeve, color: wool, to: project(end - bone.axis * 0.14) }]
    :trunk => [sleeve]
    :left_arm | :right_arm => [sleeve, stroke.dot(project(end), 0.058, wool, :round)]
    :left_thigh | :right_thigh => [Stroke { ..sleeve, color: trousers }]
    :left_shin | :right_shin => [
      Stroke { ..sleeve, color: trousers },
      stroke.line(project(end - bone.axis * 0.12), project(end), 0.062, leather, :round),
      stroke.line(
        project(end),
        project(end + street.ground_under(bone.front) * 0.2),
        0.066,
        leather,
        :round,
      ),
    ]
  }
}

// Twine reddens as it's pulled, and turns pale and sags as it slackens.
pub fn twine_color(cord: Loop) -> Rgb {
  slack_twine.mix(taut_twine, smoothstep(0, 0.75, bundle.tightness(cord)).sqrt())
}

// Returns a slot for each place on the loop's ring, which has the piece of twine that starts there.
fn add_loop(edit layers: Layers, bear: Bear, cord: Loop) -> List<Slot> {
  ring = bundle.ring(cord, bear.bone(cord.limb))
  (tint, limb_depth) = (twine_color(cord), depth_of(bear, cord.limb))
  List.filled_by(ring.size, k => {
    (from, to) = (ring[k], ring[(k + 1) % ring.size])
    outward = (from.mix(to, 0.5) - ring[(k + ring.size / 2) % ring.size]).normalize_or_zero()
    color = tint * (0.5 + 0.5 * saturate(outward.z))
    depth = limb_depth + depth_in_bundle(outward, loop_layer)
    layers.place(depth, stroke.line(project(from), project(to), 0.013, color, :twine))
  })
}

// At the same depth as the loop, the straw covers it, and is covered by any that's added later.
fn add_over_loop(edit layers: Layers, bear: Bear, cord: Loop, lying: Stalk) {
  outward = lying.outward(bear.bone(cord.limb))
  depth = depth_of(bear, cord.limb) + depth_in_bundle(outward, loop_layer)
  layers.add(depth, straw.stroke_of(lying, straw.light_in_bundle(lying, outward, 1)))
}
