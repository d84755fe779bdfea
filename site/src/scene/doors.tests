import ../play/dresser

// A bear that has just been paid at the first door.
fn just_paid() -> (Parade, Bear) {
  var bear = dresser.dressed_bear(1), parade = Parade()
  while parade.giver is none {
    stamp = bear.step(if bear.dancer.at.x < 5 { vec2(0.3, 0) } else { vec2(0, -0.55) })
    parade.note(bear, stamp, 0)
  }

  (parade, bear)
}

test "a household that pays cheers, its doorstep dims, and its pennies fly to the bear" {
  set_time_limit(2m)
  var (parade, bear) = just_paid()
  expect doorsteps(parade).map(step => step.light) == [0.3, 1, 1, 1, 1]
  expect pennies(parade, bear).all(coin => (coin.from - sill(:first)).length() < 1.4)

  // Each is two strokes, and is in the air for 54 steps.
  var painted = 0
  for step in 0..5 * 60 {
    if step == 30 {
      expect Door.all.map(door => cheer(parade, door)) == [1, 0, 0, 0, 0]
    }

    painted += pennies(parade, bear).size
    parade.note(bear, none, 0)
  }

  expect (painted + 54) / (2 * 54) == parade.purse.total() > 30
  expect pennies(parade, bear).is_empty() and cheer(parade, :first) == 0
}

test "until then, nobody cheers and nothing flies" {
  expect pennies(Parade(), Bear()).is_empty() and Door.all.all(door => cheer(Parade(), door) == 0)
}
