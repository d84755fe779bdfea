// Puts strokes in order from far to near. There are thousands in each frame, so they're dealt into
// thin slices of depth, which is much quicker than sorting them.
import ./stroke { Stroke }

const slice_count = 600
const slices_in_a_meter: F32 = 200

pub type Layers { middle: F32, slices: List<List<Stroke>> }

// The slices reach a meter and a half to each side of the depth `middle`.
pub fn Layers.new(middle: F32) -> Layers {
  Layers { middle, slices: List.filled_by(slice_count, _ => List<Stroke>()) }
}

// Strokes at the same depth stay in the order that they're added.
pub fn Layers.add(edit self, depth: F32, take stroke: Stroke) {
  slice = (depth - @middle) * slices_in_a_meter + slice_count / 2
  @slices[slice.to_int_clamped(0, slice_count - 1)].push(stroke)
}

pub fn Layers.far_to_near(take self) -> List<Stroke> {
  var strokes = List<Stroke>()
  for slice in take @slices { strokes.append(slice) }
  strokes
}
