// Chooses the straws to paint over each loop. All that were heaped over one would hide it, so it
// gets only a thin veil of them, and is seen through the gaps.
import shading { Vec2 }
import ../motion/bear { Bear }
import ../motion/bundle
import ../motion/stalk { Stalk }
import ../rules/bale { StrawId }
import ../rules/body { Limb }
import ../rules/twine { Loop }
import ../street { project }

// This many straws across each meter of a loop hide about half of it, and can't hide it all.
const density: F32 = 70

// A veil is painted in front of its whole bundle, so its straws have to be on the near side. One
// that faces the viewer by less than this is on the bundle's edge, or behind it.
const least_facing: F32 = 0.2

// A line across the front of a loop, in the picture, which has `room` for this many more straws.
data Front { limb: Limb, from: Vec2, to: Vec2, room: F32 }

fn Front.new(bear: Bear, cord: Loop) -> Front {
  ring = bundle.ring(cord, bear.bone(cord.limb))
  nearest =
    List.filled_by(ring.size, k => k).max_by(k => ring[k].z) else panic("a ring is never empty")

  // A quarter of the way round, the twine turns out of sight. A fifth stops short of that, and
  // still spans 95% of the loop's width.
  reach = ring.size / 5
  from = project(ring[(nearest + reach) % ring.size])
  to = project(ring[(nearest + ring.size - reach) % ring.size])
  Front { limb: cord.limb, from, to, room: (to - from).length() * density }
}

fn Front.is_full(self) -> Bool { @room < 1 }

fn Front.is_crossed_by(self, limb: Limb, straw: Stalk) -> Bool {
  if limb != @limb { return false }

  (center, half) = (project(straw.pose.center), project(straw.pose.heading) * straw.half_length())
  (from, to) = (@from - center, @to - center)
  from.cross(half) * to.cross(half) < 0 and from.cross(to).abs() < (to - from).cross(half).abs()
}

// There's a veil for each loop, and no straw is in two. Each is painted just after its loop, so it
// lies over the earlier loops too, and takes up their room.
pub fn veils(bear: Bear) -> List<List<StrawId>> {
  loops = bear.costume.twine.loops
  var fronts = loops.map(cord => Front(bear, cord))
  var chosen = List.filled_by(loops.size, _ => List<StrawId>())
  var is_chosen = List.filled(bale.size, false)
  for index, cord in reverse loops {
    for id in 0..bale.size {
      if fronts[index].is_full() { break }
      if is_chosen[id] or not is_seen_over(bear, id, cord, fronts[index]) { continue }
      if not take_room(edit fronts[..=index], cord.limb, bear.stalks[id]) { continue }

      chosen[index].push(id)
      is_chosen[id] = true
    }
  }

  chosen
}

// Whether a straw was heaped after a loop was tied, and lies across its front on the near side.
fn is_seen_over(bear: Bear, id: StrawId, cord: Loop, front: Front) -> Bool {
  seat = bear.costume.seats[id] else return false
  seat.first_loop > cord.number
    and front.is_crossed_by(seat.limb, bear.stalks[id])
    and bear.stalks[id].outward(bear.bone(seat.limb)).z >= least_facing
}

// A straw takes room on every front that it crosses. Returns false, and takes none, if one is full.
fn take_room(edit fronts: [Front], limb: Limb, straw: Stalk) -> Bool {
  if fronts.any(front => front.is_full() and front.is_crossed_by(limb, straw)) { return false }
  for edit front in fronts {
    if front.is_crossed_by(limb, straw) { front.room -= 1 }
  }

  true
}
