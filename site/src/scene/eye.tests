// For tests: how much of a loop can be seen, going by the colors that the brush gives each pixel.
import shading { Vec2 }
import ../motion/bear { Bear }
import ../motion/bundle
import ../street { project }
import ./figure
import ./stroke { Stroke }

// That's in meters, while a bear is being dressed in a window that's 640 pixels high.
pub const pixel: F32 = 3.9 / 640.0

// The place in the picture where a loop comes nearest to the viewer.
pub fn front_of(bear: Bear, index: Size) -> Vec2 {
  cord = bear.costume.twine.loops[index]
  ring = bundle.ring(cord, bear.bone(cord.limb))
  project(ring.max_by(place => place.z) else panic("a ring is never empty"))
}

// A pixel on the middle of a loop's twine. `shown` is the share of its color that's the twine's.
pub data Speck { at: Vec2, shown: F32, is_in_front: Bool }

// The pixels all the way round a loop, in order.
pub fn specks(bear: Bear, index: Size) -> List<Speck> {
  cord = bear.costume.twine.loops[index]
  (ring, painted) = (bundle.ring(cord, bear.bone(cord.limb)), figure.strokes(bear))
  middle = ring[0].mix(ring[ring.size / 2], 0.5)
  var found = List<Speck>()
  for k, start in ring {
    end = ring[(k + 1) % ring.size]
    (from, to) = (project(start), project(end))
    position = painted.find_last_where(it => it.finish is :twine and (it.from, it.to) == (from, to))
      else panic("each piece should be painted")
    over = painted[position..].filter(it => it.finish is not :twine and is_beside(it, from, to))
    count = ((to - from).length() / pixel).round().to_int_clamped(1, 99)
    is_in_front = (start.mix(end, 0.5) - middle).normalize_or_zero().z > 0.4
    for step in 0..count {
      at = from.mix(to, (F32(step) + 0.5) / F32(count))
      var shown: F32 = 1
      for cover in over { shown *= 1 - cover.color_at(at, pixel).a }
      found.push(Speck { at, shown, is_in_front })
    }
  }

  found
}

// This only saves time, by leaving out the strokes that are far from a piece of twine.
fn is_beside(cover: Stroke, from: Vec2, to: Vec2) -> Bool {
  (quad, middle) = (cover.quad(pixel), from.mix(to, 0.5))
  [quad.across, quad.down].all(half => {
    (middle - quad.center).dot(half).abs() / half.length() < half.length() + (to - from).length()
  })
}

// What's seen of the front of a loop: the share of its pixels that are mostly twine, and how many
// runs there are of ones that aren't.
pub data Band { shown: F32, breaks: Int }

pub fn band(bear: Bear, index: Size) -> Band {
  seen = specks(bear, index).filter(speck => speck.is_in_front).map(speck => speck.shown > 0.5)
  Band {
    shown: F32(seen.count(it => it)) / F32(seen.size),
    breaks: List.filled_by(seen.size, k => not seen[k] and (k == 0 or seen[k - 1])).count(it => it),
  }
}

pub fn Band.is_unbroken(self) -> Bool { @shown == 1 }

// Straw plainly lies over it, and yet there's plenty of it to see.
pub fn Band.is_buried(self) -> Bool { @breaks >= 4 and 0.25 < @shown < 0.7 }
