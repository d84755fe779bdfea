// What the player has done with the twine, so that it can be taken back.
import ../motion/bear { Bear }
import ../rules/twine { Loop, Twine }

pub type Deed = tied | pulled | untied

// What one drag or touch did. `cord` is the loop as it was when the hand first had it. It's found
// again by its number, since a snap may have moved it up the twine's list.
pub data Change { deed: Deed, cord: Loop }

fn Change.position_in(self, now: Twine) -> Size? {
  now.loops.find_where(cord => cord.number == @cord.number)
}

// Snapped twine never comes back, so a snap may have left no loop to change, or too little twine.
fn Change.can_be_undone(self, now: Twine) -> Bool {
  if @deed is :untied { return @cord.length <= now.spare }
  index = @position_in(now) else return false
  @deed is :tied or @cord.length <= now.spare + now.loops[index].length
}

fn Change.undo(self, edit bear: Bear) {
  if @deed is :untied {
    // The loops stay in the order that they were tied.
    bear.put_back(bear.costume.twine.loops.count(cord => cord.number < @cord.number), @cord)
    return
  }

  index = @position_in(bear.costume.twine) else panic("the loop should still be on")
  bear.untie(index)
  if @deed is :pulled { bear.put_back(index, @cord) }
}

// The oldest change is first.
pub type History { pub readonly changes: List<Change> = [] }

pub fn History.new() -> History { History {} }

pub fn History.note(edit self, deed: Deed, cord: Loop) { @changes.push(Change { deed, cord }) }

fn History.latest(self, now: Twine) -> Size? {
  @changes.find_last_where(change => change.can_be_undone(now))
}

pub fn History.can_undo(self, now: Twine) -> Bool { @latest(now) is not none }

// Takes back the latest change that can be, and forgets any that came after it.
pub fn History.undo(edit self, edit bear: Bear) {
  latest = @latest(bear.costume.twine) else return
  @changes[latest].undo(edit bear)
  @changes.truncate(latest)
}
