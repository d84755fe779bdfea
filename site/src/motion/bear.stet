// The dancer in the costume. This works out the force on each straw, lets the costume's rules say
// which ones slip, and then moves the stalks to match.
import shading { Vec2, Vec3, mix, saturate }
import ../rules/bale { Count, StrawId }
import ../rules/body { Along, Limb }
import ../rules/costume { Costume }
import ../rules/grip { Force, Seat }
import ../rules/twine { Loop, Twine }
import ./bone { Bone }
import ./bundle { Bundle }
import ./dancer { Dancer, Stamp }
import ./stalk { Stalk }
import ./swing { Swing }

// Straw that's farther than this from the dancer can't be picked up.
const reach: F32 = 4

// Twine is drawn in by this many millimeters in a step.
const pulling_speed = 14

// A stamp jolts one straw in this many, and they take turns. One jolt is the end of a loose straw,
// but it only inches a tied one along, so this lets twine outlast the many stamps of a slow walk.
const jolt_turns = 8

// There's a stalk for each straw of the bale, and a swing and a count for each limb.
pub type Bear {
  pub readonly costume: Costume,
  pub readonly dancer: Dancer,
  pub readonly stalks: List<Stalk>,
  swings: List<Swing>,
  counts: List<Count>,
  next_pick: StrawId = 0,
  jolt_turn: Size = 0,
}
  claim @stalks.size == bale.size and @counts.size == Limb.all.size
  claim every limb: Limb { @counts[Int(limb)] == count_on(@costume.seats, limb) }
  // A stalk that's lying in the street isn't being worn too.
  claim every id in 0..bale.size { not @stalks[id].is_lying or @costume.seats[id] is none }

spec fn count_on(seats: [Seat?], limb: Limb) -> Int {
  seats.count(place => place is some(seat) and seat.limb == limb)
}

pub fn Bear.new() -> Bear {
  claim result.costume.worn == 0 and result.costume.twine.spare == twine.given

  dancer = Dancer()
  Bear {
    costume: Costume(),
    dancer,
    stalks: List.filled_by(bale.size, id => Stalk(id)),
    swings: Limb.all.map(limb => Swing(dancer.bone(limb))),
    counts: List.filled(Limb.all.size, 0),
  }
}

pub fn Bear.bone(self, limb: Limb) -> Bone { @swings[Int(limb)].bone }

pub fn Bear.waist(self) -> Vec3 { @bone(:trunk).along(0.42) }

pub fn Bear.straws_on(self, limb: Limb) -> Count {
  claim result == count_on(@costume.seats, limb)

  @counts[Int(limb)]
}

pub fn Bear.bundle(self, limb: Limb) -> Bundle {
  Bundle(limb, @straws_on(limb), @costume.twine.loops)
}

// Picks up one straw, and lays it near a place on a limb. Returns false if there's none in reach.
pub fn Bear.heap(edit self, limb: Limb, near: Along) -> Bool {
  claim result == any straw in old @stalks { is_in_reach(straw, @dancer) }
  claim if not result { identical(self, old self) }
  claim @costume.twine == old @costume.twine
  claim @costume.worn == old @costume.worn + Int(result)

  // The one straw that moves was lying within reach, and goes on top of all that the limb has.
  claim every id, before in old @costume.seats {
    @costume.seats[id] == before or {
      is_in_reach((old @stalks)[id], @dancer)
        and @costume.seats[id] is some(seat)
        and (seat.limb, seat.beneath, seat.slid) == (limb, count_on(old @costume.seats, limb), 0)
        and (seat.length, seat.roughness) == (@stalks[id].grain.length, @stalks[id].grain.roughness)
    }
  }

  id = @straw_in_reach() else return false
  grain = @stalks[id].grain

  // The straws are staggered, so that their ends don't line up.
  aim = mix(saturate(F32(near) / F32(limb.length)), stalk.chance(id, 9), 0.55)
  root = mix(F32(-limb.tuft), F32(limb.length + limb.skirt - grain.length), aim)
    .to_int_clamped(-1000, 1000)

  @costume.heap(id, Seat {
    limb,
    root,
    length: grain.length,
    roughness: grain.roughness,
    beneath: @straws_on(limb),
  })

  @counts[Int(limb)] += 1
  @stalks[id].pick_up()
  @next_pick = id
  true
}

spec fn is_in_reach(straw: Stalk, dancer: Dancer) -> Bool {
  straw.is_lying and (straw.pose.center.x - dancer.at.x).abs() < reach
}

fn Bear.straw_in_reach(self) -> StrawId? {
  claim match result {
    some(id) => is_in_reach(@stalks[id], @dancer)
    none => every straw in @stalks { not is_in_reach(straw, @dancer) }
  }

  for offset in 0..bale.size {
    invariant every tried in 0..bale.size {
      is_tried =
        @next_pick <= tried < @next_pick + offset or tried + bale.size < @next_pick + offset
      not (is_tried and is_in_reach(@stalks[tried], @dancer))
    }

    id = (@next_pick + offset) % bale.size
    if @stalks[id].is_lying and (@stalks[id].pose.center.x - @dancer.at.x).abs() < reach {
      return id
    }
  }

  none
}

// Returns false if there isn't enough twine left.
pub fn Bear.tie(edit self, limb: Limb, at: Along) -> Bool {
  spec cord = (old @costume).loop_around(limb, at)
  claim result == (cord.length <= old @costume.twine.spare)
  claim if result {
    @costume.twine.loops == old @costume.twine.loops + [cord]
      and @costume.twine.snapped == old @costume.twine.snapped
  } else {
    @costume.twine == old @costume.twine
  }

  claim @costume.seats == old @costume.seats

  @costume.tie(limb, at)
}

pub fn Bear.untie(edit self, index: Size) {
  require index < @costume.twine.loops.size
  claim @costume.seats == old @costume.seats
  claim twine.was_untied(old @costume.twine, @costume.twine, index)

  @costume.untie(index)
}

pub fn Bear.put_back(edit self, index: Size, cord: Loop) {
  require index <= @costume.twine.loops.size and cord.length <= @costume.twine.spare
  claim @costume.seats == old @costume.seats

  spec fitted = costume.refitted(cord, old @costume.seats)
  claim twine.was_put_back(old @costume.twine, @costume.twine, index, fitted)

  @costume.put_back(index, cord)
}

pub type Tightening = pulling | done | snapped

// Only this loop has changed: it's no longer than it was, or else it has snapped and gone.
pub spec fn only_shortened(before: Twine, after: Twine, index: Size, has_snapped: Bool) -> Bool {
  if has_snapped { return after.loops == before.loops.without(index) }

  (cord, length) = (before.loops[index], after.loops[index].length)
  after.loops == before.loops.with_item_at(index, Loop { ..cord, length })
    and length <= cord.length
    and after.snapped == before.snapped
}

// Pulls a loop for one step, but never past the tightness that's wanted. So it can only snap if
// that's more than 1.
pub fn Bear.tighten(edit self, index: Size, wanted: F32) -> Tightening {
  require index < @costume.twine.loops.size
  claim @costume.seats == old @costume.seats
  claim only_shortened(old @costume.twine, @costume.twine, index, result is :snapped)
  claim if wanted <= 1 { result is not :snapped }

  for _ in 0..pulling_speed {
    cord = @costume.twine.loops[index]
    if bundle.tightness(Loop { ..cord, length: cord.length - 1 }) > wanted { return :done }
    if @costume.pull(index) is :snapped { return :snapped }
  }

  :pulling
}

// Every stalk that was lying in the street is still just where it was.
pub spec fn keeps_fallen_straw(before: Bear, after: Bear) -> Bool {
  every id in 0..bale.size {
    not before.stalks[id].is_lying or identical(after.stalks[id], before.stalks[id])
  }
}

// Returns the dancer's stamp, if a foot has just come down.
pub fn Bear.step(edit self, tug: Vec2) -> Stamp? {
  // Each straw is tried once, under the force of its own limb and against the loops that it has.
  claim every id, before in old @costume.seats {
    match before {
      some(seat) => {
        is_jolted = result is not none and id % jolt_turns == old @jolt_turn
        force = force_on((old @stalks)[id], @swings[Int(seat.limb)], is_jolted)
        @costume.seats[id] == seat.after(force, old @costume.twine.loops)
      }
      none => @costume.seats[id] is none
    }
  }

  claim @costume.twine.loops.size == old @costume.twine.loops.size
  claim @costume.twine.spare == old @costume.twine.spare
  claim keeps_fallen_straw(old self, self)

  stamp = @dancer.step(tug)
  for limb in Limb.all { @swings[Int(limb)].move_to(@dancer.bone(limb)) }

  pulls = List.filled_by(bale.size, id => @pull_on(id, is_stamping: stamp is not none))
  forces: List<Force> =
    List.filled_by(bale.size, id => swing.force_of(pulls[id], @stalks[id].grain.around))
  @costume.shake(forces)
  recount(edit @counts, @costume.seats)
  @move_stalks(pulls)
  if stamp is not none { @jolt_turn = (@jolt_turn + 1) % jolt_turns }
  stamp
}

spec fn force_on(straw: Stalk, limb: Swing, is_jolted: Bool) -> Force {
  swung = limb.pull_at(straw.on_limb.center)
  felt = if is_jolted { swing.jolted(swung) } else { swung }
  pull = if straw.arrival == 1 { felt } else { Vec3.zero() }
  swing.force_of(pull, straw.grain.around)
}

// A straw that's still flying to its seat doesn't feel the limb yet.
fn Bear.pull_on(self, id: StrawId, is_stamping: Bool) -> Vec3 {
  if @costume.seats[id] is some(seat) and @stalks[id].arrival == 1 {
    pull = @swings[Int(seat.limb)].pull_at(@stalks[id].on_limb.center)
    if is_stamping and id % jolt_turns == @jolt_turn { swing.jolted(pull) } else { pull }
  } else {
    Vec3.zero()
  }
}

fn recount(edit counts: [Count], seats: [Seat?]) {
  require counts.size == Limb.all.size
  claim every limb: Limb { counts[Int(limb)] == count_on(seats, limb) }

  counts.fill(0)
  for place in seats {
    if place is some(seat) { counts[Int(seat.limb)] += 1 }
  }
}

fn Bear.move_stalks(edit self, pulls: [Vec3]) {
  claim keeps_fallen_straw(old self, self)

  bundles = Limb.all.map(limb => @bundle(limb))
  for id, place in @costume.seats {
    edit straw = @stalks[id]
    if place is some(seat) {
      wanted = bundles[Int(seat.limb)].pose_of(seat, straw.grain, pulls[id].xy())
      straw.ride(@swings[Int(seat.limb)].bone, wanted)
    } else {
      straw.fall()
    }
  }
}

// Waits for the straws that are flying to the figure to arrive.
pub fn Bear.settle(edit self) {
  claim @costume == old @costume

  still = List.filled(bale.size, Vec3.zero())
  for _ in 0..stalk.flight_steps { @move_stalks(still) }
}
