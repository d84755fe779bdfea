// The player's hand, and what it does to the bear with each tool.
import shading { Vec2 }
import ../motion/bear { Bear, only_shortened }
import ../motion/bone { meters }
import ../motion/bundle
import ../rules/bale
import ../rules/twine { Loop }
import ../street { project }
import ./aim
import ./history { History, has_noted }

// Any limb, large or small, takes about this many steps to cover.
const steps_to_cover = 80

// Drawing the twine out this many meters takes a slack loop to its limit.
const full_pull: F32 = 0.6

// The twine strains for a while past its limit, as a warning, and gives way at this much effort.
pub const snapping_effort: F32 = 1.9

pub type Tool = heap | tie | untie | dance | watch

// Something that didn't work, which the player should be told.
pub type Mishap = no_straw | no_twine | snapped | snap_stays

// An effort of 1 makes a loop as tight as it can be. It grows with the hand's distance from the
// loop, and would be 0 at the distance `slack`. It `is_noted` once the history has this drag.
pub data Haul { index: Size, slack: F32, is_noted: Bool = false }

pub type Grasp = open | heaping | drawing(from: Vec2) | hauling(Haul) | leading

// `at` is a place in the picture. The hand `is_down` throughout a drag or a touch, even when it has
// nothing in its grasp.
pub type Hand {
  pub at: Vec2 = Vec2.zero(),
  pub readonly grasp: Grasp = :open,
  pub readonly is_down: Bool = false,
  pub readonly history: History = History(),
}
  claim @is_down or @grasp is :open

pub fn Hand.new() -> Hand { Hand {} }

// A hand that's hauling has hold of a loop that's still there.
pub spec fn holds_real_loop(hand: Hand, bear: Bear) -> Bool {
  if hand.grasp is :hauling(haul) { haul.index < bear.costume.twine.loops.size } else { true }
}

pub fn Hand.press(edit self, tool: Tool, edit bear: Bear) {
  // Only the loop that's touched is untied or taken hold of.
  spec pointed_at = aim.loop_near(old bear, old @at)
  claim if tool is :untie and pointed_at is some(index) {
    twine.was_untied(old bear.costume.twine, bear.costume.twine, index)
  } else {
    bear.costume.twine == old bear.costume.twine
  }

  claim if @grasp is :hauling(haul) { tool is :tie and pointed_at == haul.index }
  claim holds_real_loop(self, bear)
  claim bear.costume.seats == old bear.costume.seats

  // A press is only remembered if it unties a loop.
  claim if tool is :untie and pointed_at is some(index) {
    has_noted(old @history, @history, :untied, (old bear.costume.twine.loops)[index])
  } else {
    @history == old @history
  }

  touched = aim.loop_near(bear, @at)
  if tool is :untie and touched is some(index) {
    @history.note(:untied, bear.costume.twine.loops[index])
    bear.untie(index)
  }

  @is_down = true
  @grasp = match tool {
    :heap => :heaping
    :tie => if touched is some(index) { @take_hold(index, bear) } else { :drawing(@at) }
    :dance => :leading
    :untie | :watch => :open
  }
}

pub fn Hand.release(edit self) { (@grasp, @is_down) = (:open, false) }

pub fn Hand.forget(edit self) { @history = History() }

pub fn Hand.undo(edit self, edit bear: Bear) -> Mishap? {
  proved require not @is_down and @history.can_go_back(bear.costume.twine)

  if @history.go_back(edit bear) is :snap { :snap_stays } else { none }
}

// Taking hold of a loop again goes on from the tightness that it has.
fn Hand.take_hold(self, index: Size, bear: Bear) -> Grasp {
  cord = bear.costume.twine.loops[index]
  :hauling(Haul { index, slack: @distance_from(cord, bear) - bundle.tightness(cord) * full_pull })
}

fn Hand.distance_from(self, cord: Loop, bear: Bear) -> F32 {
  (@at - project(bear.bone(cord.limb).along(meters(cord.at)))).length()
}

pub fn Hand.effort(self, haul: Haul, bear: Bear) -> F32 {
  (@distance_from(bear.costume.twine.loops[haul.index], bear) - haul.slack) / full_pull
}

// Every straw that was worn is still just where it was.
pub spec fn keeps_straws_on(before: Bear, after: Bear) -> Bool {
  every id, place in before.costume.seats { place is none or after.costume.seats[id] == place }
}

// No stalk has moved, unless it's on the bear now.
pub spec fn keeps_trail(before: Bear, after: Bear) -> Bool {
  every id in 0..bale.size {
    identical(after.stalks[id], before.stalks[id]) or after.costume.seats[id] is not none
  }
}

// Goes on with whatever the hand is doing, for one step.
pub fn Hand.step(edit self, edit bear: Bear) -> Mishap? {
  proved require holds_real_loop(self, bear)
  claim holds_real_loop(self, bear)
  claim keeps_straws_on(old bear, bear) and keeps_trail(old bear, bear)
  claim if old @grasp is :hauling(haul) {
    only_shortened(old bear.costume.twine, bear.costume.twine, haul.index, result == :snapped)
  }

  // Otherwise the loops stay as they are, though drawing may add one, and then hauls on that.
  spec loops = old bear.costume.twine.loops
  claim if old @grasp is not :hauling(_) {
    if @grasp is :hauling(haul) {
      old @grasp is :drawing(_)
        and haul.index == loops.size
        and bear.costume.twine.loops == loops + [bear.costume.twine.loops[haul.index]]
    } else {
      bear.costume.twine == old bear.costume.twine
    }
  }

  // Leading the bear or heaping any straw leaves nothing to take back. A drag with twine is
  // remembered when it ties a loop, first shortens one or snaps one, and nothing else is.
  claim match old @grasp {
    :leading => @history.entries.is_empty()
    :heaping if bear.costume.worn > old bear.costume.worn => @history.entries.is_empty()
    :drawing(_) if @grasp is :hauling(haul) => haul.is_noted
      and has_noted(old @history, @history, :tied, bear.costume.twine.loops[haul.index])
    :hauling(_) if result == :snapped => @history.entries == old @history.entries + [:snap]
    :hauling(held) if @grasp is :hauling(haul) => {
      is_first = not held.is_noted and bear.costume.twine.loops != loops
      haul.is_noted == (held.is_noted or is_first)
        and if is_first {
          has_noted(old @history, @history, :pulled, loops[held.index])
        } else {
          @history == old @history
        }
    }
    else => @history == old @history
  }

  mishap = match @grasp {
    :heaping => @heap(edit bear)
    :drawing(from) => @draw_twine(from, edit bear)
    :hauling(haul) => @pull_twine(haul, edit bear)
    :open | :leading => none
  }

  if @grasp is :leading { @forget() }
  if mishap is not none { @grasp = :open }
  mishap
}

fn Hand.heap(edit self, edit bear: Bear) -> Mishap? {
  spot = try aim.spot_near(bear, @at)
  for _ in 0..spot.limb.load / steps_to_cover {
    if not bear.heap(spot.limb, spot.at) { return :no_straw }
    @forget()
  }

  none
}

// As soon as the twine is drawn across a limb, it's thrown round it, and drawing on pulls it tight.
fn Hand.draw_twine(edit self, from: Vec2, edit bear: Bear) -> Mishap? {
  proved require @is_down

  spot = try aim.spot_crossed(bear, from, @at)
  index = bear.costume.twine.loops.size
  if not bear.tie(spot.limb, spot.at) { return :no_twine }
  @history.note(:tied, bear.costume.twine.loops[index])
  @grasp = :hauling(Haul { index, slack: bear.bundle(spot.limb).radius(), is_noted: true })
  none
}

fn Hand.pull_twine(edit self, haul: Haul, edit bear: Bear) -> Mishap? {
  proved require @is_down

  effort = @effort(haul, bear)
  wanted = if effort < snapping_effort { min(effort, 1) } else { effort }
  cord = bear.costume.twine.loops[haul.index]
  if bear.tighten(haul.index, wanted) is :snapped {
    @history.note_snap()
    return :snapped
  }

  if not haul.is_noted and bear.costume.twine.loops[haul.index].length < cord.length {
    @history.note(:pulled, cord)
    @grasp = :hauling(Haul { ..haul, is_noted: true })
  }

  none
}
