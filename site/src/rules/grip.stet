// What holds one straw on the figure, and what it takes to make it slip.
import ./bale { Count }
import ./body { Along, Limb }
import ./twine { Loop }

// Forces are in micronewtons. A straw's mass is one gram.
pub type Force = Int where 0 <= it <= 10_000_000
pub const straw_weight = 9_810

pub type StrawLength = Int where 0 <= it <= 700
pub type Roughness = Int where 0 <= it <= 100

// A slipping straw goes one millimeter farther in a step for each of these that its grip can't
// hold.
const force_per_millimeter = 14_000
const fastest_slide = 20

// Where a straw lies on the figure. It was laid with its cut end at `root`, on top of `beneath`
// other straws, and has since `slid` toward its tip. Its barbs keep it from sliding back. It lies
// outside the loops that were already tied, which are those with a number below `first_loop`.
pub data Seat {
  limb: Limb,
  root: Along,
  length: StrawLength,
  roughness: Roughness,
  beneath: Count,
  first_loop: Int = 0,
  slid: StrawLength = 0,
}

// A tip that has worked its way out rides over any loop that's farther down.
pub fn Seat.is_inside(self, cord: Loop) -> Bool {
  cord.limb == @limb and cord.number >= @first_loop and @root + @slid < cord.at <= @root + @length
}

// The friction of the straws or the cloth that this straw is bedded in.
fn Seat.bed_grip(self) -> Int {
  (12_000 + 120 * @roughness) * @limb.load / max(@beneath, @limb.load)
}

// The friction where one loop presses this straw against its neighbors.
fn Seat.loop_grip(self, cord: Loop) -> Int {
  if @is_inside(cord) { cord.squeeze() * (5 + @roughness) / 14 } else { 0 }
}

// The grip of all of a straw's contacts together.
pub fn Seat.grip(self, loops: [Loop]) -> Int {
  claim result > 0

  // A straw that isn't piled too high never falls off by its weight alone.
  claim if @beneath <= @limb.load { result > straw_weight }

  @bed_grip() + loops.sum(cord => @loop_grip(cord))
}

// Where the straw is after one step under a force, or none if it has come off.
pub fn Seat.after(self, force: Force, loops: [Loop]) -> Seat? {
  claim (result != some(self)) == (force > @grip(loops))
  claim if result is some(moved) {
    moved == Seat { ..self, slid: moved.slid } and moved.slid >= @slid
  }

  excess = force - @grip(loops)
  if excess <= 0 { return self }

  slid = @slid + min(1 + excess / force_per_millimeter, fastest_slide)
  if slid >= @length { return none }
  moved = Seat { ..self, slid }
  if loops.any(cord => moved.is_inside(cord)) { moved } else { none }
}

// When a loop loses straws, it never grips those that are left any harder.
pub proof fn loss_weakens_grip(seat: Seat, before: Loop, left: Count) {
  require left <= before.held
  claim seat.loop_grip(Loop { ..before, held: left }) <= seat.loop_grip(before)
}
