// Puts strokes in order from far to near. There are thousands in each frame, so they're dealt into
// thin slices of depth, which is much quicker than sorting them.
import ./stroke { Stroke }

const slice_count = 600
const slices_in_a_meter: F32 = 200

// A stroke's place in the order of painting. It covers those in lower slots.
pub data Slot { slice: Size, position: Size }
pub Slot is Ordered

pub type Layers { middle: F32, slices: List<List<Stroke>> }

// The slices reach a meter and a half to each side of the depth `middle`.
pub fn Layers.new(middle: F32) -> Layers {
  Layers { middle, slices: List.filled_by(slice_count, _ => List<Stroke>()) }
}

fn Layers.slice_at(self, depth: F32) -> Size {
  ((depth - @middle) * slices_in_a_meter + slice_count / 2).to_int_clamped(0, slice_count - 1)
}

// Strokes at the same depth stay in the order that they're added.
pub fn Layers.add(edit self, depth: F32, take stroke: Stroke) {
  @slices[@slice_at(depth)].push(stroke)
}

// Adds a stroke, and returns the slot that it's given.
pub fn Layers.place(edit self, depth: F32, take stroke: Stroke) -> Slot {
  slice = @slice_at(depth)
  @slices[slice].push(stroke)
  Slot { slice, position: @slices[slice].size - 1 }
}

// The strokes that are wanted, from far to near, each with its slot.
pub fn Layers.select(self, is_wanted: fn(Stroke) -> Bool) -> List<(Slot, Stroke)> {
  var found = List<(Slot, Stroke)>()
  for slice, strokes in @slices {
    for position, stroke in strokes {
      if is_wanted(stroke) { found.push((Slot { slice, position }, stroke)) }
    }
  }

  found
}

pub fn Layers.far_to_near(take self) -> List<Stroke> {
  var strokes = List<Stroke>()
  for slice in take @slices { strokes.append(slice) }
  strokes
}
