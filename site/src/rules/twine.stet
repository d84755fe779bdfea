// The ball of twine, and the loops that are tied with it. Lengths are in millimeters.
import ./bale { Count }
import ./body { Along, Limb }

pub const given = 16_000

// A bundle with this squeeze would spring out to twice its area if its loop were untied.
const full_squeeze = 10_000
pub const breaking_squeeze = 6_000

// Each straw adds the same area to a bundle, and so adds this much to the square of its girth.
const straw_bulk = 4_400

pub type Length = Int where 1 <= it <= given

// Loops are numbered in the order that they're tied. `held` counts the straws inside this one.
pub data Loop { number: Int, limb: Limb, at: Along, length: Length, held: Count }

pub fn girth_squared(limb: Limb, at: Along, straws: Count) -> Int {
  limb.girth_at(at) * limb.girth_at(at) + straws * straw_bulk
}

// The length that just goes round a bundle without pressing on it.
pub fn length_around(limb: Limb, at: Along, straws: Count) -> Length {
  claim (result - 1) * (result - 1) <= girth_squared(limb, at, straws) < result * result

  girth_squared(limb, at, straws).isqrt() + 1
}

// How much more is in the loop than it has room for. It's 0 when the loop is slack.
pub fn Loop.squeeze(self) -> Int {
  spec bundle = girth_squared(@limb, @at, @held)
  spec room = @length * @length
  claim if bundle <= room {
    result == 0
  } else {
    result * room <= (bundle - room) * full_squeeze < (result + 1) * room
  }

  max(girth_squared(@limb, @at, @held) * full_squeeze / (@length * @length) - full_squeeze, 0)
}

// Losing even one straw makes a taut loop slacker, and leaves a slack one slack.
pub proof fn each_loss_slackens(before: Loop, left: Count) {
  require left < before.held

  spec after = Loop { ..before, held: left }
  claim if before.squeeze() > 0 { after.squeeze() < before.squeeze() } else { after.squeeze() == 0 }
}

// A loop is never tighter for holding fewer straws, or for being longer.
pub proof fn squeeze_is_ordered(looser: Loop, tighter: Loop) {
  require looser.limb == tighter.limb and looser.at == tighter.at
  require looser.held <= tighter.held and looser.length >= tighter.length
  claim looser.squeeze() <= tighter.squeeze()
}

// `spare` is still on the ball, and `snapped` was in loops that broke.
pub type Twine {
  pub readonly loops: List<Loop> = [],
  pub readonly spare: Size = given,
  pub readonly snapped: Size = 0,
}
  claim @loops.sum(each => each.length) + @spare + @snapped == given

pub fn Twine.new() -> Twine {
  claim result.spare == given

  Twine {}
}

pub fn Twine.in_loops(self) -> Int {
  claim result <= given

  @loops.sum(each => each.length)
}

// Returns false if there isn't enough twine left.
pub fn Twine.tie(edit self, tied: Loop) -> Bool {
  claim result == (tied.length <= old @spare)
  claim if result { @loops == old @loops + [tied] } else { identical(self, old self) }
  claim @snapped == old @snapped

  if tied.length > @spare { return false }
  @spare -= tied.length
  @loops.push(tied)
  true
}

pub type Pull = tightened | snapped

// All that a pull does. It snaps just when the loop couldn't bear to be any shorter, and either way
// the other loops stay as they were.
pub spec fn was_pulled(before: Twine, after: Twine, index: Size, outcome: Pull) -> Bool {
  cord = before.loops[index]
  if cord.length > 1 and Loop { ..cord, length: cord.length - 1 }.squeeze() <= breaking_squeeze {
    outcome is :tightened
      and after.loops == before.loops.with_item_at(index, Loop { ..cord, length: cord.length - 1 })
      and (after.spare, after.snapped) == (before.spare + 1, before.snapped)
  } else {
    outcome is :snapped
      and after.loops == before.loops.without(index)
      and (after.spare, after.snapped) == (before.spare, before.snapped + cord.length)
  }
}

// Draws one millimeter out of a loop and back onto the ball. If the twine can't bear that, it
// snaps, and the whole loop is wasted.
pub fn Twine.pull(edit self, index: Size) -> Pull {
  require index < @loops.size
  claim was_pulled(old self, self, index, result)
  claim if result is :tightened {
    (old @loops)[index].squeeze() <= @loops[index].squeeze() <= breaking_squeeze
  }

  length = @loops[index].length
  if length == 1 or Loop { ..@loops[index], length: length - 1 }.squeeze() > breaking_squeeze {
    @snapped += @loops.remove(index).length
    return :snapped
  }

  @loops[index].length -= 1
  @spare += 1
  :tightened
}

// That loop and no other has gone, and all of its twine is back on the ball.
pub spec fn was_untied(before: Twine, after: Twine, index: Size) -> Bool {
  after.loops == before.loops.without(index)
    and after.spare == before.spare + before.loops[index].length
    and after.snapped == before.snapped
}

pub fn Twine.untie(edit self, index: Size) {
  require index < @loops.size
  claim was_untied(old self, self, index)

  @spare += @loops.remove(index).length
}

// That loop and no other has come, at that position, and all of its twine is from the ball.
pub spec fn was_put_back(before: Twine, after: Twine, index: Size, cord: Loop) -> Bool {
  index < after.loops.size and after.loops[index] == cord and was_untied(after, before, index)
}

pub fn Twine.put_back(edit self, index: Size, cord: Loop) {
  require index <= @loops.size and cord.length <= @spare
  claim was_put_back(old self, self, index, cord)

  @spare -= cord.length
  @loops.insert(index, cord)
}

// Records how many straws are left in a loop. Its length stays as it was knotted.
pub fn Twine.set_held(edit self, index: Size, held: Count) {
  require index < @loops.size

  @loops[index].held = held
}
