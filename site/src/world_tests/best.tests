// Which parades set the best.
import ../report { Report }
import ../street
import ../world { World, dance_at, hand_over, lead_to, spinning, stroll_to }

// Dances at the first door in the villagers' bear, and spins it to the bonfire. They have it for
// the stretch that's `lent`, if any.
fn parade_lending(edit world: World, lent: (F32, F32)?) -> Report {
  world.apply(:new_bale)
  hand_over(edit world)
  world.apply(:choose(:dance))
  if lent is some((from, to)) {
    stroll_to(edit world, from)
    world.apply(:choose(:watch))
    while world.bear.dancer.at.x < to { world.step() }
  }

  dance_at(edit world, :first)
  lead_to(edit world, street.length, spinning)
  Report(world)
}

test "a purse is a new best just if it's more than the one that was saved" {
  set_time_limit(10m)
  var world = World()
  first = parade_lending(edit world, none)
  expect first.standing() == "A new best!" and first.best == first.purse > 30

  var tied = World(), beaten = World()
  tied.recall_best(first.purse)
  expect parade_lending(edit tied, none).standing() == "Best {first.purse}p"
  beaten.recall_best(first.purse - 1)
  expect parade_lending(edit beaten, none) == first
}

test "a new bale keeps the best, and neither a smaller purse nor a smaller saved one lowers it" {
  set_time_limit(10m)
  var world = World()
  best = parade_lending(edit world, none).best
  world.apply(:new_bale)
  world.recall_best(1)
  lead_to(edit world, street.length, spinning)
  expect Report(world).purse == 0 and Report(world).standing() == "Best {best}p"
}

test "there's no best until a purse has something in it" {
  set_time_limit(5m)
  var world = World()
  world.apply(:new_bale)
  lead_to(edit world, street.length, spinning)
  expect Report(world).takings is not none and Report(world).standing() is none
}

test "a parade can't set the best if the villagers ever danced that bear at 4 meters or beyond" {
  set_time_limit(10m)
  var world = World()
  world.recall_best(5)
  (from, to) = each((F32(0), F32(2)), (F32(0), F32(3.95)), (F32(0), F32(4)), (F32(10), F32(12)))
  report = parade_lending(edit world, (from, to))
  expect report.purse > 30 and report.standing() == if to < 4 { "A new best!" } else { "Best 5p" }

  // That isn't held against the next bear.
  if from > 0 {
    expect parade_lending(edit world, none).standing() == "A new best!"
  }
}
