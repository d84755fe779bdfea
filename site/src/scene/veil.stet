// Chooses the straws to paint over each loop. All that were heaped over one would hide it, so it
// gets only a thin veil of them, and is seen through the gaps.
import shading { Vec2, Vec3 }
import ../motion/bear { Bear }
import ../motion/bundle
import ../motion/stalk { Stalk }
import ../rules/bale { StrawId }
import ../rules/body { Limb }
import ../rules/twine { Loop }
import ../street { project }

// This many straws across each meter of a loop hide about half of it, and can't hide it all.
const density: F32 = 70

// A line across the front of a loop, in the picture, which has `room` for this many more straws.
data Front { limb: Limb, from: Vec2, to: Vec2, room: F32 }

fn Front.new(bear: Bear, cord: Loop) -> Front {
  ring = bundle.ring(cord, bear.bone(cord.limb))
  nearest =
    List.filled_by(ring.size, k => k).max_by(k => ring[k].z) else panic("a ring is never empty")
  from = project(ring[(nearest + ring.size / 5) % ring.size])
  to = project(ring[(nearest + ring.size - ring.size / 5) % ring.size])
  Front { limb: cord.limb, from, to, room: (to - from).length() * density }
}

fn Front.is_crossed_by(self, limb: Limb, straw: Stalk) -> Bool {
  if limb != @limb { return false }

  (center, half) = (project(straw.pose.center), project(straw.pose.heading) * straw.half_length())
  (from, to) = (@from - center, @to - center)
  from.cross(half) * to.cross(half) < 0 and from.cross(to).abs() < (to - from).cross(half).abs()
}

// There's a veil for each loop, and no straw is in two. Each is painted just after its loop, so it
// lies over the earlier loops too, and takes up their room.
pub fn veils(bear: Bear) -> List<List<StrawId>> {
  loops = bear.costume.twine.loops
  var fronts = loops.map(cord => Front(bear, cord))
  var chosen = List.filled_by(loops.size, _ => List<StrawId>())
  var is_chosen = List.filled(bale.size, false)
  for index, cord in reverse loops {
    for id, place in bear.costume.seats {
      if fronts[index].room < 1 { break }
      seat = place else continue
      if seat.first_loop <= cord.number or is_chosen[id] { continue }

      straw = bear.stalks[id]
      if not fronts[index].is_crossed_by(seat.limb, straw) { continue }
      if bear.bone(seat.limb).direction(Vec3.of(straw.grain.around, 0)).z < 0.2 { continue }
      if fronts[..=index].any(it => it.room < 1 and it.is_crossed_by(seat.limb, straw)) { continue }

      for edit front in fronts[..=index] {
        if front.is_crossed_by(seat.limb, straw) { front.room -= 1 }
      }

      chosen[index].push(id)
      is_chosen[id] = true
    }
  }

  chosen
}
