// The record of one parade.
import math { tau }
import ../motion/bear { Bear }
import ../motion/dancer { Stamp }
import ../street

const most_footprints = 400

// How things stood when the bear reached the bonfire. `dressed` is the most that it ever wore.
pub data Verdict { kept: Int, dressed: Int, stamps: Int, spins: Int }

pub fn Verdict.percent(self) -> Int { @kept * 100 / max(@dressed, 1) }

pub type Parade {
  pub readonly footprints: List<Stamp> = [],
  pub readonly verdict: Verdict? = none,
  pub readonly since_stamp: F32 = 0,
  dressed: Int = 0,
  stamps: Int = 0,
  spins: F32 = 0,
}

pub fn Parade.new() -> Parade { Parade {} }

// Notes one step of the dance.
pub fn Parade.note(edit self, bear: Bear, stamp: Stamp?) {
  @dressed = max(@dressed, bear.costume.worn)
  if bear.dancer.is_spinning() { @spins += bear.dancer.spin.abs() * street.step_seconds / tau }
  @since_stamp += street.step_seconds
  if stamp is some(footprint) {
    @since_stamp = 0
    @stamps += 1
    @footprints.push(footprint)
    if @footprints.size > most_footprints { _ = @footprints.remove(0) }
  }

  if @verdict is none and bear.dancer.at.x >= street.length {
    @verdict = Verdict {
      kept: bear.costume.worn,
      dressed: @dressed,
      stamps: @stamps,
      spins: @spins.to_int_clamped(),
    }
  }
}

pub const stretches = 80

// How many straws are lying on each stretch of the street, from the start to the bonfire.
pub fn trail(bear: Bear) -> List<Int> {
  var counts = List.filled(stretches, 0)
  for stalk in bear.stalks {
    if not stalk.is_lying { continue }
    stretch = (stalk.pose.center.x / street.length * stretches).floor()
    counts[stretch.to_int(0, stretches - 1) else continue] += 1
  }

  counts
}
