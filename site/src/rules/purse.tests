import ./grip { Force, Seat }

// A purse, and the costume that's being danced for it.
data Round { purse: Purse = Purse(), costume: Costume = Costume() }

fn Round.heap(edit self, from: Int, to: Int) {
  for id in from..to {
    if @costume.seats[id] is not none { continue }
    @costume.heap(id, Seat { limb: :trunk, root: 0, length: 500, roughness: 50, beneath: 0 })
  }
}

// Takes steps, in which the first `falling` straws of the bale are shaken off.
fn Round.dance(edit self, step: Step, times: Int = 1, falling: Int = 0) {
  forces: List<Force> = List.filled_by(bale.size, id => if id < falling { 50_000 } else { 0 })
  @costume.shake(forces)
  for _ in 0..times { _ = @purse.note(step, @costume) }
}

fn Round.leave(edit self) { @dance(Step { doorstep: none }) }

fn wearing(straws: Int) -> Round {
  var round = Round {}
  round.heap(0, straws)
  round
}

fn stamp_at(door: Door) -> Step { Step { doorstep: door, is_firm_stamp: true } }

fn half_spin_at(door: Door) -> Step { Step { doorstep: door, spun: 500_000 } }

test "the eighth firm stamp earns a penny for each whole hundred straws that it leaves on, once" {
  (left, pence) = each((3599, 35), (3600, 36))
  var round = wearing(3650)
  round.dance(stamp_at(:first), times: 7)
  round.dance(Step { doorstep: :first }, times: 20)
  round.dance(half_spin_at(:first), times: 20)
  expect (round.purse.danced, round.purse.total()) == (7 * whole_move, 0)

  round.dance(stamp_at(:first), falling: 3650 - left)
  expect round.purse.total() == pence

  round.dance(stamp_at(:first), times: 20)
  round.leave()
  round.dance(stamp_at(:first), times: 20)
  expect round.purse.total() == pence and round.purse.asker() is none
}

test "mending earns nothing in the middle of a figure, but does in one that's begun again" {
  var round = wearing(1000)
  round.dance(half_spin_at(:second))
  round.dance(half_spin_at(:second), falling: 150)
  round.heap(0, 1300)

  (has_left, half_spins, pence) = each((false, 4, 8), (true, 6, 13))
  if has_left { round.leave() }
  round.dance(half_spin_at(:second), times: half_spins - 1)
  expect round.purse.gift(:second) is none
  round.dance(half_spin_at(:second))
  expect (round.costume.worn, round.purse.total()) == (1300, pence)
}

test "a figure of spins doesn't begin with a stamp, so mending till then still earns" {
  var round = wearing(1000)
  round.dance(stamp_at(:second), times: 5, falling: 150)
  round.heap(0, 1300)
  round.dance(half_spin_at(:second), times: 6)
  expect round.purse.total() == 13
}

test "a door that paid a bare figure nothing has still paid" {
  var round = Round {}
  round.dance(stamp_at(:third), times: 12)
  round.heap(0, 1000)
  round.dance(stamp_at(:third), times: 12)
  expect (round.purse.gift(:third), round.purse.doors_paid()) == (some(0), 1)
}

test "the followers close the purse, and the door that was skipped asks no more" {
  var round = wearing(3200)
  round.dance(half_spin_at(:fourth), times: 8)
  round.dance(stamp_at(:first), times: 8)
  round.dance(half_spin_at(:second), times: 6)
  round.dance(stamp_at(:third), times: 12)
  round.purse.close(25, 2561)
  expect (round.purse.from_doors(), round.purse.doors_paid()) == (128, 4)
  expect round.purse.total() == 192

  round.dance(half_spin_at(:fifth), times: 20)
  round.purse.close(30, 2561)
  expect round.purse.total() == 192 and round.purse.asker() is none
  expect round.purse.collection == Collection { lanterns: 25, pence: 64 }
}
