// A thousand straws on the trunk, from the smoothest to the roughest.
fn heaped() -> Costume {
  var costume = Costume()
  for id in 0..1000 { costume.heap(id, on_trunk(id / 10)) }
  costume
}

fn on_trunk(roughness: grip.Roughness) -> Seat {
  Seat { limb: :trunk, root: 0, length: 500, roughness, beneath: 0 }
}

fn belted(pulled: Int) -> Costume {
  var costume = heaped()
  expect costume.tie(:trunk, 60)
  for _ in 0..pulled { expect costume.pull(0) == :tightened }
  costume
}

fn shaken(take costume: Costume, weights: Int, steps: Int) -> Costume {
  forces: List<Force> = List.filled(bale.size, weights * grip.straw_weight)
  for _ in 0..steps { costume.shake(forces) }
  costume
}

test "a straw holds a force that equals its grip, and slips under one more" {
  cord = Loop { number: 0, limb: :trunk, at: 0, length: 1000, held: 100 }
  seat = Seat { ..on_trunk(40), root: -100 }
  expect cord.squeeze() == 2500
  expect seat.grip([cord]) == 16_800 + 8_035
  expect seat.after(24_835, [cord]) == seat
  expect seat.after(24_836, [cord])?.slid == 1
  expect Seat { ..seat, slid: 99 }.after(24_836, [cord]) is none
}

test "a loop grips only the straws that pass through it" {
  cord = Loop { number: 0, limb: :trunk, at: 100, length: 1000, held: 100 }
  for elsewhere in [
    Loop { ..cord, limb: :head },
    Loop { ..cord, at: 0 },
    Loop { ..cord, at: 501 },
  ] {
    expect on_trunk(0).grip([elsewhere]) == 12_000
  }
}

test "a straw's grip is that of its bed and of both its loops" {
  tight = Loop { number: 0, limb: :trunk, at: 0, length: 1000, held: 100 }
  loose = Loop { ..tight, number: 1, held: 50 }
  seat = Seat { ..on_trunk(40), root: -100 }
  expect loose.squeeze() == 300
  expect seat.grip([tight, loose]) == 16_800 + 8_035 + 964
  expect Seat { ..seat, first_loop: 1 }.grip([tight, loose]) == 16_800 + 964
  expect Seat { ..seat, beneath: 2800 }.grip([tight, loose]) == 8_400 + 8_035 + 964
}

test "a harder force slides a straw farther, up to 20 millimeters in a step" {
  cord = Loop { number: 0, limb: :trunk, at: 0, length: 1000, held: 100 }
  seat = Seat { ..on_trunk(40), root: -100 }
  expect seat.after(24_835 + 13_999, [cord])?.slid == 1
  expect seat.after(24_835 + 14_000, [cord])?.slid == 2
  expect seat.after(10_000_000, [cord])?.slid == 20
}

test "untied straw stays on a still figure, and comes off at one stamp" {
  expect shaken(heaped(), 1, 20).worn == 1000
  expect shaken(heaped(), 3, 1).on_street == bale.size
}

test "straw slides off a pile that's too thick" {
  expect Seat { ..on_trunk(50), beneath: 3000 }.after(grip.straw_weight, []) is none
}

test "a tight loop holds what a loose one lets go" {
  expect shaken(belted(465), 2, 200).worn > 700
  expect shaken(belted(10), 2, 200).worn < 400
}

test "losses slacken the loop, until straws that it held at first slip too" {
  costume = belted(415)
  held_at_first = costume.seats.count(
    place => place is some(seat) and seat.grip(costume.twine.loops) >= 3 * grip.straw_weight
  )
  expect held_at_first > 600

  after = shaken(costume, 3, 300)
  expect (after.worn, after.twine.loops[0].held, after.twine.loops[0].squeeze()) == (0, 0, 0)
}

test "straw that's heaped over a loop isn't held by it" {
  var costume = belted(465)
  costume.heap(2000, on_trunk(100))
  after = shaken(costume, 3, 1)
  expect after.seats[2000] is none and after.worn == 1000
}

test "untying or pulling the middle one of three loops leaves the others as they were" {
  var costume = heaped()
  for at in [60, 250, 440] { expect costume.tie(:trunk, at) }
  [top, middle, bottom] = costume.twine.loops else panic("there should be three loops")

  expect costume.pull(1) == :tightened
  expect costume.twine.loops == [top, Loop { ..middle, length: middle.length - 1 }, bottom]

  costume.untie(1)
  expect costume.twine.loops == [top, bottom]
  expect costume.twine.spare == 16_000 - top.length - bottom.length
}

test "a loop that's put back is as it was, and what was heaped over it still lies outside it" {
  var costume = belted(465)
  costume.heap(2000, on_trunk(100))
  expect costume.tie(:trunk, 250)
  before = copy costume

  costume.untie(0)
  costume.put_back(0, before.twine.loops[0])
  expect costume.twine == before.twine and costume.seats == before.seats
  expect costume.twine.loops.map(cord => cord.held) == [1000, 1001]
}

test "a loop that's put back keeps its length, round the straws that are left" {
  var costume = belted(465)
  (cord, spare) = (costume.twine.loops[0], costume.twine.spare)
  costume.untie(0)

  // Only the 230 roughest straws can bear this with no twine.
  costume.shake(List.filled(bale.size, 21_200))
  costume.put_back(0, cord)
  expect costume.twine.loops == [Loop { ..cord, held: 230 }] and costume.twine.spare == spare
  expect costume.worn == 230
}
