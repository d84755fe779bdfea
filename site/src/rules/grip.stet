// What holds one straw on the figure, and what it takes to make it slip.
import ./bale { Count }
import ./body { Along, Limb }
import ./twine { Loop }

// Forces are in micronewtons. A straw's mass is one gram.
pub type Force = Int where 0 <= it <= 10_000_000
pub const straw_weight = 9_810

pub type StrawLength = Int where 0 <= it <= 700
pub type Roughness = Int where 0 <= it <= 100

// A slipping straw goes one millimeter farther in a step for each of these that its grip can't
// hold.
const force_per_millimeter = 14_000
const fastest_slide = 20

// Where a straw lies on the figure. It was laid with its cut end at `root`, on top of `beneath`
// other straws, and has since `slid` toward its tip. Its barbs keep it from sliding back. It lies
// outside the loops that were already tied, which are those with a number below `first_loop`.
pub data Seat {
  limb: Limb,
  root: Along,
  length: StrawLength,
  roughness: Roughness,
  beneath: Count,
  first_loop: Int = 0,
  slid: StrawLength = 0,
}

// The claims' own account of where a straw is. They don't call `is_inside` or `loop_grip`, so that
// a slip in those can't change the claims too.
pub spec fn lies_across(seat: Seat, limb: Limb, at: Along) -> Bool {
  cut_end = seat.root + seat.slid
  seat.limb == limb and at > cut_end and at - cut_end <= seat.length - seat.slid
}

pub spec fn goes_round(cord: Loop, seat: Seat) -> Bool {
  was_tied_first = cord.number < seat.first_loop
  lies_across(seat, cord.limb, cord.at) and not was_tied_first
}

// A tip that has worked its way out rides over any loop that's farther down.
pub fn Seat.is_inside(self, cord: Loop) -> Bool {
  claim result == goes_round(cord, self)

  cord.limb == @limb and cord.number >= @first_loop and @root + @slid < cord.at <= @root + @length
}

// The friction of the straws or the cloth that this straw is bedded in.
fn Seat.bed_grip(self) -> Int {
  (12_000 + 120 * @roughness) * @limb.load / max(@beneath, @limb.load)
}

// The friction where one loop presses this straw against its neighbors.
fn Seat.loop_grip(self, cord: Loop) -> Int {
  if @is_inside(cord) { cord.squeeze() * (5 + @roughness) / 14 } else { 0 }
}

// The grip of all of a straw's contacts together.
pub fn Seat.grip(self, loops: [Loop]) -> Int {
  claim result > 0

  // A straw that isn't piled too high never falls off by its weight alone.
  claim if @beneath <= @limb.load { result > straw_weight }

  // Without twine, no straw bears two and a half times its weight, and none stays on a pile that's
  // two and a half times the limb's load.
  claim if every cord in loops { cord.squeeze() == 0 or not goes_round(cord, self) } {
    2 * result < 5 * straw_weight and (2 * @beneath < 5 * @limb.load or result < straw_weight)
  }

  @bed_grip() + loops.sum(cord => @loop_grip(cord))
}

// Where the straw is after one step under a force, or none if it has come off.
pub fn Seat.after(self, force: Force, loops: [Loop]) -> Seat? {
  claim (result != some(self)) == (force > @grip(loops))
  claim if result is some(moved) {
    moved == Seat { ..self, slid: moved.slid } and moved.slid >= @slid
  }

  // A slipping straw stays on only while twine is round it, and one that's well inside a loop takes
  // more than a step to work out.
  claim if result is some(moved) and moved != self {
    moved.slid <= @slid + fastest_slide and any cord in loops { goes_round(cord, moved) }
  }

  claim if any cord in loops {
    goes_round(cord, self) and cord.at > @root + @slid + fastest_slide
  } {
    result is not none
  }

  excess = force - @grip(loops)
  if excess <= 0 { return self }

  slid = @slid + min(1 + excess / force_per_millimeter, fastest_slide)
  if slid >= @length { return none }
  moved = Seat { ..self, slid }
  if loops.any(cord => moved.is_inside(cord)) { moved } else { none }
}

// Every loop round a straw adds to its grip, by more the harder it squeezes, whatever other loops
// there are. Any other loop adds nothing.
pub proof fn each_loop_adds_grip(seat: Seat, loops: [Loop], index: Size) {
  require index < loops.size

  spec cord = loops[index]
  spec added = seat.grip(loops) - seat.grip(loops.without(index))
  claim added == seat.grip([cord]) - seat.grip([])
  claim if goes_round(cord, seat) {
    cord.squeeze() / 3 <= added <= cord.squeeze() * 8
  } else {
    added == 0
  }
}

// These are the same loop, but the first may have been looser.
pub spec fn is_no_tighter(first: Loop, second: Loop) -> Bool {
  (first.number, first.limb, first.at) == (second.number, second.limb, second.at)
    and first.squeeze() <= second.squeeze()
}

// Tighter loops never grip less, and sliding never wins a straw more grip.
pub proof fn tighter_grips_no_less(seat: Seat, slid: StrawLength, looser: [Loop], tighter: [Loop]) {
  require slid >= seat.slid and looser.size == tighter.size
  require every index, cord in looser { is_no_tighter(cord, tighter[index]) }
  claim Seat { ..seat, slid }.grip(looser) <= seat.grip(tighter)

  if looser.size > 0 {
    prove Seat { ..seat, slid }.loop_grip(looser[0]) <= seat.loop_grip(tighter[0])
    tighter_grips_no_less(seat, slid, looser[1..], tighter[1..])
  }
}

// A rougher straw, or one that's lower in the pile, never has less grip.
pub proof fn rough_and_low_grips_no_less(seat: Seat, other: Seat, loops: [Loop]) {
  require other == Seat { ..seat, roughness: other.roughness, beneath: other.beneath }
  require other.roughness >= seat.roughness and other.beneath <= seat.beneath
  claim other.grip(loops) >= seat.grip(loops)

  prove seat.bed_grip() <= other.bed_grip()
  prove every cord in loops { seat.loop_grip(cord) <= other.loop_grip(cord) }
}
