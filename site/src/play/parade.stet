// The record of one parade.
import math { tau }
import ../motion/bear { Bear }
import ../motion/dancer { Stamp }
import ../rules/door { Door }
import ../rules/purse { Purse, Step }
import ../rules/score { Score }
import ../street

const most_footprints = 400

// A firm stamp has at least this much of the strength of the hardest.
const firm: F32 = 0.5

// How things stood when the bear reached the bonfire. It had been led in `counted` straws, and
// `kept` of those had never fallen since.
pub data Verdict { kept: Int, counted: Int, stamps: Int, spins: Int } where 0 <= kept <= counted

pub fn Verdict.percent(self) -> Int {
  claim if @counted > 0 { result * @counted <= @kept * 100 < (result + 1) * @counted }

  // Only a bear that has all of its straw gets full marks, and a bare one gets none.
  claim 0 <= result <= 100
  claim (result == 100) == (0 < @kept == @counted)
  claim if @kept == 0 { result == 0 }

  @kept * 100 / max(@counted, 1)
}

// `giver` is the door that paid last, `since_gift` seconds ago.
pub type Parade {
  pub readonly footprints: List<Stamp> = [],
  pub readonly verdict: Verdict? = none,
  pub readonly since_stamp: F32 = 0,
  pub readonly score: Score = Score(),
  pub readonly purse: Purse = Purse(),
  pub readonly giver: Door? = none,
  pub readonly since_gift: F32 = 0,
  stamps: Int = 0,
  spins: F32 = 0,
}
  // The purse is closed just when the verdict is given.
  claim (@verdict is none) == (@purse.collection is none)

pub fn Parade.new() -> Parade {
  claim result.verdict is none and every fate in result.score.fates { fate is :uncounted }
  claim result.purse.total() == 0 and every door: Door { result.purse.is_asking(door) }

  Parade {}
}

// Notes what the bear is wearing as it's led into a step, before that shakes any of it off.
pub fn Parade.note_costume(edit self, bear: Bear) {
  claim @verdict == old @verdict and identical(@purse, old @purse)

  @score.lead_in(bear.costume)
}

// Notes a step that has been taken, whether or not the bear was led, and the lanterns that are lit.
pub fn Parade.note(edit self, bear: Bear, stamp: Stamp?, lanterns: Size) {
  // The verdict is given once, on reaching the bonfire.
  claim if old @verdict is none and bear.dancer.at.x >= street.length {
    @verdict is some(given)
      and given.kept == @score.fates.count(fate => fate is :kept)
      and given.counted == given.kept + @score.fates.count(fate => fate is :lost)
  } else {
    @verdict == old @verdict
  }

  // The doors go by this step, and the followers by the verdict and the lanterns.
  claim purse.follows(old @purse, step_of(bear, stamp), bear.costume, @purse)
  claim purse.keeps_payments(old @purse, @purse) and purse.counts_only_worn(@purse, bear.costume)
  claim purse.pays_for_no_fallen_straw(old @purse, bear.costume, @purse)
  claim old @verdict is not none or has_followers_gift(self, lanterns)

  @score.note_falls(bear.costume)
  @spins += turns_spun(bear)
  @since_gift += street.step_seconds
  giver = @purse.note(step_of(bear, stamp), bear.costume)
  if giver is not none { (@giver, @since_gift) = (giver, 0) }
  @since_stamp += street.step_seconds
  if stamp is some(footprint) {
    @since_stamp = 0
    @stamps += 1
    @footprints.push(footprint)
    if @footprints.size > most_footprints { _ = @footprints.remove(0) }
  }

  if @verdict is none and bear.dancer.at.x >= street.length {
    @verdict = Verdict {
      kept: @score.kept(),
      counted: @score.counted(),
      stamps: @stamps,
      spins: @spins.to_int_clamped(),
    }

    @purse.close(lanterns, @score.kept())
  }
}

// If the bear has arrived, the followers paid for these lanterns and the straws that never fell.
pub spec fn has_followers_gift(parade: Parade, lanterns: Int) -> Bool {
  if parade.verdict is some(verdict) {
    parade.purse.collection is some(given)
      and given.lanterns == lanterns
      and given.pence == lanterns * verdict.kept / 1000
  } else {
    true
  }
}

// How far the last step spun the bear, either way.
fn turns_spun(bear: Bear) -> F32 {
  if bear.dancer.is_spinning() { bear.dancer.spin.abs() * street.step_seconds / tau } else { 0 }
}

// The last step, as the doors see it.
pub fn step_of(bear: Bear, stamp: Stamp?) -> Step {
  claim every door: Door {
    (result.doorstep == door) == (door.x - 1 <= bear.dancer.at.x <= door.x + 1)
  }

  claim result.is_firm_stamp == (stamp is some(footprint) and footprint.strength >= 0.5)
  claim bear.dancer.is_spinning() or result.spun == 0

  Step {
    doorstep: door.at(bear.dancer.at.x),
    is_firm_stamp: stamp is some(footprint) and footprint.strength >= firm,
    spun: (turns_spun(bear) * purse.whole_move).to_int_clamped(0, purse.whole_move),
  }
}

pub const stretches = 80

// How many straws are lying on each stretch of the street, from the start to the bonfire. Those
// that fell beyond an end are counted at that end.
pub fn trail(bear: Bear) -> List<Int> {
  // Every straw that has fallen is on it once, and the unused heap isn't.
  claim result.size == stretches
  claim result.sum() == bear.stalks.count(stalk => stalk.is_lying and not stalk.is_in_heap())

  var counts = List.filled(stretches, 0)
  for stalk in bear.stalks {
    if not stalk.is_lying or stalk.is_in_heap() { continue }
    stretch = (stalk.pose.center.x / street.length * stretches).floor()
    counts[stretch.to_int_clamped(0, stretches - 1)] += 1
  }

  counts
}
