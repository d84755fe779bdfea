// Where every straw of the bale is, and the twine around them. Other modules can only change a
// Costume through these methods, so its rules hold whatever they do.
import ./bale { Count, StrawId }
import ./body { Along, Limb }
import ./grip { Force, Seat }
import ./twine { Loop, Pull, Twine }

// Each straw has one entry in `seats`. A straw with no seat is on the street, or falling to it.
pub type Costume {
  pub readonly seats: List<Seat?>,
  pub readonly worn: Count = 0,
  pub readonly on_street: Count = bale.size,
  pub readonly twine: Twine,
  loops_tied: Int = 0,
} where seats.size == bale.size
  claim @worn + @on_street == bale.size
  claim @worn == @seats.count(seat => seat is not none)
  claim @on_street == @seats.count(seat => seat is none)
  // A loop's squeeze comes from the straws that are really inside it.
  claim every cord in @twine.loops { cord.held == @seats.count(place => is_in(cord, place)) }
  claim every cord in @twine.loops { cord.number < @loops_tied }
  claim every place in @seats {
    if place is some(seat) { seat.first_loop <= @loops_tied }
  }
  // Twine can't be saved by making a loop smaller than its bundle could be squeezed.
  claim every cord in @twine.loops { cord.squeeze() <= twine.breaking_squeeze }

// The bale begins in a heap on the street.
pub fn Costume.new() -> Costume {
  claim result.worn == 0 and result.twine.spare == twine.given

  Costume { seats: List.filled(bale.size, none), twine: Twine() }
}

// Picks a straw up from the street, and lays it on the figure.
pub fn Costume.heap(edit self, id: StrawId, seat: Seat) {
  require @seats[id] is none
  claim @worn == old @worn + 1
  claim @seats[id] == some(Seat { ..seat, first_loop: @loops_tied })
  claim every other in 0..bale.size { other == id or @seats[other] == (old @seats)[other] }
  claim @twine == old @twine

  @seats[id] = Seat { ..seat, first_loop: @loops_tied }
  @worn += 1
  @on_street -= 1
}

// The loop that would just go round whatever is on a limb now.
pub fn Costume.loop_around(self, limb: Limb, at: Along) -> Loop {
  empty = Loop { number: @loops_tied, limb, at, length: 1, held: 0 }
  held = count_inside(@seats, empty)
  Loop { ..empty, held, length: twine.length_around(limb, at, held) }
}

// Returns false if there isn't enough twine left.
pub fn Costume.tie(edit self, limb: Limb, at: Along) -> Bool {
  claim @seats == old @seats

  // The new loop goes round every straw that's at that place, and takes just the twine for that.
  spec held = (old @seats).count(place => place is some(seat) and grip.lies_across(seat, limb, at))
  spec length = twine.length_around(limb, at, held)
  claim result == (length <= old @twine.spare)
  claim if result {
    @twine.loops == old @twine.loops + [Loop { number: old @loops_tied, limb, at, length, held }]
      and @twine.spare == old @twine.spare - length
  } else {
    identical(self, old self)
  }

  if not @twine.tie(@loop_around(limb, at)) { return false }
  @loops_tied += 1
  true
}

pub fn Costume.pull(edit self, index: Size) -> Pull {
  require index < @twine.loops.size
  claim @seats == old @seats
  claim twine.was_pulled(old @twine, @twine, index, result)

  // Pulling a loop tighter never costs any straw its grip.
  claim if result is :tightened {
    every seat: Seat { seat.grip(@twine.loops) >= seat.grip(old @twine.loops) }
  }

  @twine.pull(index)
}

pub fn Costume.untie(edit self, index: Size) {
  require index < @twine.loops.size
  claim @seats == old @seats
  claim twine.was_untied(old @twine, @twine, index)

  @twine.untie(index)
}

// A loop as it would be now, round those of its own straws that still lie there.
pub spec fn refitted(cord: Loop, seats: [Seat?]) -> Loop {
  Loop { ..cord, held: seats.count(place => is_in(cord, place)) }
}

// Puts back a loop that was untied from this costume. It keeps its number, so straw that was heaped
// over it still lies outside it. It can only have lost straws, and so is no tighter than it was.
pub fn Costume.put_back(edit self, index: Size, cord: Loop) {
  require index <= @twine.loops.size and cord.length <= @twine.spare
  claim @seats == old @seats
  claim twine.was_put_back(old @twine, @twine, index, refitted(cord, @seats))

  fitted = Loop { ..cord, held: count_inside(@seats, cord) }
  if cord.number >= @loops_tied or fitted.squeeze() > twine.breaking_squeeze {
    panic("that loop was never on this costume")
  }

  @twine.put_back(index, fitted)
}

// Puts a force on each straw for one step. The loops slacken afterward, so a straw's fate doesn't
// depend on the order that they're tried in.
pub fn Costume.shake(edit self, forces: [Force]) {
  require forces.size == bale.size
  claim every id in 0..bale.size {
    match (old @seats)[id] {
      some(seat) => (@seats[id] != some(seat)) == (forces[id] > seat.grip(old @twine.loops))
      none => @seats[id] is none
    }
  }

  claim every id, place in old @seats {
    if place is some(seat) { @seats[id] == seat.after(forces[id], old @twine.loops) }
  }

  // Dancing never puts a straw into a loop, or changes the loop in any other way.
  claim @twine.loops.size == old @twine.loops.size and @twine.spare == old @twine.spare
  claim every index in 0..@twine.loops.size {
    (before, after) = ((old @twine.loops)[index], @twine.loops[index])
    after == Loop { ..before, held: after.held } and after.held <= before.held
  }

  // Each loss slackens the rest: a taut loop that a straw has left is slacker for it.
  claim every index, before in old @twine.loops {
    if has_lost(before, old @seats, @seats) and before.squeeze() > 0 {
      @twine.loops[index].squeeze() < before.squeeze()
    }
  }

  // A straw that's still on has at most slid along, and its whole grip is no stronger.
  claim every id in 0..bale.size {
    if @seats[id] is some(after) {
      (old @seats)[id] is some(before)
        and after == Seat { ..before, slid: after.slid }
        and after.slid >= before.slid
        and after.grip(@twine.loops) <= before.grip(old @twine.loops)
    }
  }

  for id in 0..bale.size {
    seat = @seats[id] else continue
    @seats[id] = seat.after(forces[id], @twine.loops)
    if @seats[id] is none {
      @worn -= 1
      @on_street += 1
    }
  }

  for index in 0..@twine.loops.size {
    invariant @twine.loops.size == old @twine.loops.size
    invariant every other, before in old @twine.loops {
      held = if other < index { @seats.count(place => is_in(before, place)) } else { before.held }
      @twine.loops[other].held == held
        and @twine.loops[other] == Loop { ..before, held: @twine.loops[other].held }
    }

    @twine.set_held(index, count_inside(@seats, @twine.loops[index]))
  }

  prove every index, before in old @twine.loops {
    has_slackened(before, @twine.loops[index], has_lost(before, old @seats, @seats))
  } by {
    losses_slacken(before, @twine.loops[index], old @seats, @seats)
  }

  prove every id in 0..bale.size {
    if (old @seats)[id] is some(before) and @seats[id] is some(after) {
      after.grip(@twine.loops) <= before.grip(old @twine.loops)
    }
  } by {
    if (old @seats)[id] is some(before) and @seats[id] is some(after) {
      grip.tighter_grips_no_less(before, after.slid, @twine.loops, old @twine.loops)
    }
  }
}

// Whether any straw has left the loop.
spec fn has_lost(cord: Loop, before: [Seat?], after: [Seat?]) -> Bool {
  any id in 0..before.size { is_in(cord, before[id]) and not is_in(cord, after[id]) }
}

spec fn has_slackened(before: Loop, after: Loop, has_lost_straw: Bool) -> Bool {
  grip.is_no_tighter(after, before)
    and if has_lost_straw and before.squeeze() > 0 { after.squeeze() < before.squeeze() }
}

proof fn losses_slacken(before: Loop, after: Loop, was: [Seat?], now: [Seat?]) {
  require was.size == now.size and after == Loop { ..before, held: after.held }
  require every id in 0..was.size { not is_in(before, now[id]) or is_in(before, was[id]) }
  require before.held == was.count(place => is_in(before, place))
  require after.held == now.count(place => is_in(before, place))
  claim has_slackened(before, after, has_lost(before, was, now))
}

spec fn is_in(cord: Loop, place: Seat?) -> Bool {
  place is some(seat) and grip.goes_round(cord, seat)
}

fn count_inside(seats: [Seat?], cord: Loop) -> Count {
  require seats.size == bale.size
  claim result == seats.count(place => is_in(cord, place))

  seats.count(place => place is some(seat) and seat.is_inside(cord))
}
