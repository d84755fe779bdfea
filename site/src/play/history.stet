// The player's drags and touches with the twine, which Undo goes back through one at a time. It
// takes back a change to a loop, but it only stops at a snap, since snapped twine never comes back.
import ../motion/bear { Bear }
import ../rules/costume { Costume }
import ../rules/twine { Loop, Twine }

// ## A change to a loop

pub type Deed = tied | pulled | untied

// `cord` is the loop as it was when the hand first had it. It's found again by its number, since a
// snap may have moved it up the twine's list.
pub data Change { deed: Deed, cord: Loop }

fn Change.position_in(self, now: Twine) -> Size? {
  now.loops.find_where(cord => cord.number == @cord.number)
}

// A later snap may have left no loop to change, or too little twine.
fn Change.can_be_undone(self, now: Twine) -> Bool {
  // Nothing else stands in the way.
  spec is_on = any cord in now.loops { cord.number == @cord.number }
  claim if @deed is :tied { result == is_on }
  claim if @deed is :untied { result == (@cord.length <= now.spare) }
  claim if @deed is :pulled and not result {
    not is_on or any cord in now.loops {
      cord.number == @cord.number and @cord.length - cord.length > now.spare
    }
  }

  if @deed is :untied { return @cord.length <= now.spare }
  index = @position_in(now) else return false
  @deed is :tied or @cord.length <= now.spare + now.loops[index].length
}

// All that taking a change back does to the twine. A loop that was tied is off, and any other is as
// it was, round those of its straws that are left.
spec fn was_undone(change: Change, before: Twine, after: Costume) -> Bool {
  fitted = costume.refitted(change.cord, after.seats)
  after.twine.snapped == before.snapped and any index in 0..=before.loops.size {
    is_there = index < before.loops.size and before.loops[index].number == change.cord.number
    match change.deed {
      :tied => is_there and twine.was_untied(before, after.twine, index)
      :pulled => is_there and after.twine.loops == before.loops.with_item_at(index, fitted)
      :untied => twine.was_put_back(before, after.twine, index, fitted)
    }
  }
}

fn Change.undo(self, edit bear: Bear) {
  proved require @can_be_undone(bear.costume.twine)
  claim bear.costume.seats == old bear.costume.seats
  claim was_undone(self, old bear.costume.twine, bear.costume)

  if @deed is :untied {
    // The loops stay in the order that they were tied.
    bear.put_back(bear.costume.twine.loops.count(cord => cord.number < @cord.number), @cord)
    return
  }

  index = @position_in(bear.costume.twine) else panic("the loop should still be on")
  bear.untie(index)
  if @deed is :pulled { bear.put_back(index, @cord) }
}

// ## Going back

pub type Entry = change(Change) | snap

// Undo stops at every snap, and passes over a change that can no longer be undone.
fn Entry.stops_undo(self, now: Twine) -> Bool {
  claim if self is :change(change) { result == change.can_be_undone(now) } else { result }

  match self {
    :change(change) => change.can_be_undone(now)
    :snap => true
  }
}

// The oldest entry is first.
pub type History { pub readonly entries: List<Entry> = [] }

pub fn History.new() -> History { History {} }

pub spec fn has_noted(before: History, after: History, deed: Deed, cord: Loop) -> Bool {
  after.entries == before.entries + [:change(Change { deed, cord })]
}

pub fn History.note(edit self, deed: Deed, cord: Loop) {
  @entries.push(:change(Change { deed, cord }))
}

pub fn History.note_snap(edit self) { @entries.push(:snap) }

fn History.next_stop(self, now: Twine) -> Size? {
  @entries.find_last_where(entry => entry.stops_undo(now))
}

pub fn History.can_go_back(self, now: Twine) -> Bool {
  claim result == any entry in @entries { entry.stops_undo(now) }

  @next_stop(now) is not none
}

// Undo has gone back to the latest entry that stops it, and only those before that are remembered.
// If it was a change, that's been undone, and if it was a snap, the twine is as it was.
pub spec fn went_back(before: History, was: Twine, after: History, now: Costume) -> Bool {
  stop = after.entries.size
  stop < before.entries.size
    and after.entries == before.entries[..stop]
    and (every later in stop + 1..before.entries.size { not before.entries[later].stops_undo(was) })
    and match before.entries[stop] {
      :change(change) => was_undone(change, was, now)
      :snap => now.twine == was
    }
}

// Returns the entry that it stopped at.
pub fn History.go_back(edit self, edit bear: Bear) -> Entry {
  proved require @can_go_back(bear.costume.twine)
  claim bear.costume.seats == old bear.costume.seats
  claim went_back(old self, old bear.costume.twine, self, bear.costume)

  stop = @next_stop(bear.costume.twine) else panic("there should be somewhere to go back to")
  entry = @entries[stop]
  if entry is :change(change) { change.undo(edit bear) }
  @entries.truncate(stop)
  entry
}
