// What the player has done with the twine, so that it can be taken back.
import ../motion/bear { Bear }
import ../rules/costume { Costume }
import ../rules/twine { Loop, Twine }

pub type Deed = tied | pulled | untied | snapped

// What one drag or touch did. `cord` is the loop as it was when the hand first had it. It's found
// again by its number, since a snap may have moved it up the twine's list.
pub data Change { deed: Deed, cord: Loop }

fn Change.position_in(self, now: Twine) -> Size? {
  now.loops.find_where(cord => cord.number == @cord.number)
}

// Snapped twine never comes back, so a snap may have left no loop to change, or too little twine.
// The snap itself always takes its turn, though that changes nothing.
fn Change.can_be_undone(self, now: Twine) -> Bool {
  // Nothing else stands in the way.
  spec is_on = any cord in now.loops { cord.number == @cord.number }
  claim if @deed is :snapped { result }
  claim if @deed is :tied { result == is_on }
  claim if @deed is :untied { result == (@cord.length <= now.spare) }
  claim if @deed is :pulled and not result {
    not is_on or any cord in now.loops {
      cord.number == @cord.number and @cord.length - cord.length > now.spare
    }
  }

  if @deed is :snapped { return true }
  if @deed is :untied { return @cord.length <= now.spare }
  index = @position_in(now) else return false
  @deed is :tied or @cord.length <= now.spare + now.loops[index].length
}

// All that taking a change back does to the twine. A snap stays snapped, a loop that was tied is
// off, and any other is as it was, round those of its straws that are left.
pub spec fn was_undone(change: Change, before: Twine, after: Costume) -> Bool {
  fitted = costume.refitted(change.cord, after.seats)
  after.twine.snapped == before.snapped and any index in 0..=before.loops.size {
    is_there = index < before.loops.size and before.loops[index].number == change.cord.number
    match change.deed {
      :tied => is_there and twine.was_untied(before, after.twine, index)
      :pulled => is_there and after.twine.loops == before.loops.with_item_at(index, fitted)
      :untied => twine.was_put_back(before, after.twine, index, fitted)
      :snapped => after.twine == before
    }
  }
}

fn Change.undo(self, edit bear: Bear) {
  proved require @can_be_undone(bear.costume.twine)
  claim bear.costume.seats == old bear.costume.seats
  claim was_undone(self, old bear.costume.twine, bear.costume)

  if @deed is :snapped { return }
  if @deed is :untied {
    // The loops stay in the order that they were tied.
    bear.put_back(bear.costume.twine.loops.count(cord => cord.number < @cord.number), @cord)
    return
  }

  index = @position_in(bear.costume.twine) else panic("the loop should still be on")
  bear.untie(index)
  if @deed is :pulled { bear.put_back(index, @cord) }
}

// The oldest change is first.
pub type History { pub readonly changes: List<Change> = [] }

pub fn History.new() -> History { History {} }

pub spec fn has_noted(before: History, after: History, deed: Deed, cord: Loop) -> Bool {
  after.changes == before.changes + [Change { deed, cord }]
}

pub fn History.note(edit self, deed: Deed, cord: Loop) { @changes.push(Change { deed, cord }) }

fn History.latest(self, now: Twine) -> Size? {
  @changes.find_last_where(change => change.can_be_undone(now))
}

pub fn History.can_undo(self, now: Twine) -> Bool {
  claim result == any change in @changes { change.can_be_undone(now) }

  @latest(now) is not none
}

// The latest change that could be taken back has been, and only those before it are remembered.
pub spec fn went_back(before: History, was: Twine, after: History, now: Costume) -> Bool {
  latest = after.changes.size
  latest < before.changes.size
    and after.changes == before.changes[..latest]
    and was_undone(before.changes[latest], was, now)
    and every later in latest + 1..before.changes.size {
      not before.changes[later].can_be_undone(was)
    }
}

// Returns what the drag or touch had done.
pub fn History.undo(edit self, edit bear: Bear) -> Deed {
  proved require @can_undo(bear.costume.twine)
  claim bear.costume.seats == old bear.costume.seats
  claim went_back(old self, old bear.costume.twine, self, bear.costume)

  latest = @latest(bear.costume.twine) else panic("there should be something to take back")
  change = @changes[latest]
  change.undo(edit bear)
  @changes.truncate(latest)
  change.deed
}
