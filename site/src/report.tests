import ./rules/costume { Costume }
import ./rules/door { Door }
import ./rules/grip { Seat }
import ./rules/purse { Step }

// A purse that these doors have paid into, for a costume of 3,200 straws.
fn paid_by(doors: [Door]) -> Purse {
  var costume = Costume(), earned = Purse()
  for id in 0..3200 {
    costume.heap(id, Seat { limb: :trunk, root: 0, length: 500, roughness: 50, beneath: 0 })
  }

  for door in doors {
    step = Step { doorstep: door, is_firm_stamp: true, spun: purse.whole_move }
    for _ in 0..door.asked { _ = earned.note(step, costume) }
  }

  earned
}

test "the card says what came from the doors, and what from the lanterns" {
  var four = paid_by([:first, :second, :third, :fourth]), one = paid_by([:fifth])
  expect takings_of(four) is none and doorstep_of(four) == "Paid 32p"

  four.close(25, 2561)
  expect Verdict { kept: 2561, counted: 3720, stamps: 0, spins: 0 }.percent() == 68
  expect four.total() == 192
  expect takings_of(four) == "128p from 4 doors and 64p from 25 lanterns."

  one.close(1, 999)
  expect takings_of(one) == "32p from 1 door and 0p from 1 lantern."
}
