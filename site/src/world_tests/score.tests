// How much survives the dance, and which straws count.
import random
import ../report { Report }
import ../street
import ../world {
  World, belt_directly, heap_by_hand, lead_to, press_in_window, run, spin_until_bare, spinning,
  untie_directly, walk_in, walking,
}

// An onlooker's own record of the straws that the bear was led in, and of those that then fell.
data Onlooker { counted: Set<Int> = Set(), fallen: Set<Int> = Set() }

fn Onlooker.watch(edit self, edit world: World, steps: Int, is_led: Bool) {
  for _ in 0..steps {
    if world.parade.verdict is not none { return }
    for id, place in world.bear.costume.seats {
      if is_led and place is not none { @counted.add(id) }
    }

    world.step()
    for id in @counted {
      if world.bear.costume.seats[id] is none { @fallen.add(id) }
    }
  }
}

type Turn = heap | belt | untie | stand | walk | spin | hand_over

fn Onlooker.watch_turn(edit self, edit world: World, turn: Turn, steps: Int) {
  match turn {
    :heap => {
      world.apply(:choose(:heap))
      press_in_window(edit world, 0.5, 0.5)
    }
    :belt => if world.bear.costume.twine.spare > 5000 { belt_directly(edit world) }
    :untie => if not world.bear.costume.twine.loops.is_empty() { untie_directly(edit world, 0) }
    :stand => world.apply(:choose(:tie))
    :walk | :spin => {
      world.apply(:choose(:dance))
      if turn is :walk {
        press_in_window(edit world, walking, 0.52)
      } else {
        press_in_window(edit world, 0.5, 0)
      }
    }
    :hand_over => world.apply(:choose(:watch))
  }

  @watch(edit world, steps, is_led: turn is :walk | :spin | :hand_over)
  world.apply(:choose(:tie))
}

test "a bear that's heaped by hand is scored out of all that was put on it" {
  set_time_limit(3m)

  // The villagers' larger bear comes first, and mustn't count toward the next one's score.
  var world = World()
  world.step()
  world.apply(:new_bale)
  heap_by_hand(edit world, 39)
  expect world.bear.costume.worn == 40 * 17
  belt_directly(edit world)

  lead_to(edit world, street.length, spinning)
  verdict = world.parade.verdict else panic("the bear should have arrived")
  expect (verdict.kept, verdict.counted) == (world.bear.costume.worn, 680)
  expect 0 < verdict.kept < 680

  world.apply(:new_bale)
  expect world.parade.verdict is none
}

test "straw that slid off a full limb before the dance doesn't count against the score" {
  set_time_limit(3m)
  var world = World()
  world.apply(:new_bale)
  heap_by_hand(edit world, 240)
  heaped = world.bear.costume.worn
  run(edit world, 2)
  belt_directly(edit world)
  at_setting_off = world.bear.costume.worn
  expect at_setting_off < heaped - 400

  lead_to(edit world, street.length, walking)
  expect world.parade.verdict?.counted == at_setting_off
}

test "a bear that's mended on the way is scored out of every straw that it was led in" {
  set_time_limit(3m)
  var world = World()
  world.apply(:new_bale)
  heap_by_hand(edit world, 9)
  lead_to(edit world, 1.5, spinning)
  run(edit world, 2)
  expect world.bear.costume.worn == 0

  // That's 170 straws at first, and 510 now. Heaping goes on from the last straw that was picked
  // up, so one of them is from the first lot.
  heap_by_hand(edit world, 29)
  belt_directly(edit world)
  lead_to(edit world, street.length, walking)
  verdict = world.parade.verdict else panic("the bear should have arrived")
  expect verdict.counted == 170 + 509
  expect 170 < verdict.kept == world.bear.costume.seats[170..].count(place => place is not none)
}

test "a bear that lost everything scores nothing, though it's heaped again" {
  set_time_limit(3m)
  var world = World()
  world.apply(:new_bale)
  heap_by_hand(edit world, 60)
  belt_directly(edit world)
  lead_to(edit world, 30, walking)
  untie_directly(edit world, 0)
  spin_until_bare(edit world)

  heap_by_hand(edit world, 20)
  belt_directly(edit world)
  lead_to(edit world, street.length, walking)
  verdict = world.parade.verdict else panic("the bear should have arrived")
  expect (verdict.percent(), verdict.kept, verdict.counted) == (0, 0, 1037)
  expect Report(world).worn > 0
}

test "however a bear is danced and mended, it's scored on the straws that never fell" {
  set_time_limit(5m)
  var rng = random.new(each(0..12)), world = World(), onlooker = Onlooker {}
  world.apply(:new_bale)
  heap_by_hand(edit world, rng.between(1, 200))

  // It's handled at the start, where there's fresh straw, and again near the bonfire.
  for stop in [F32(28), street.length] {
    for _ in 0..8 {
      onlooker.watch_turn(edit world, Turn.all[rng.below(Turn.all.size)], rng.between(1, 90))
    }

    onlooker.watch_turn(edit world, :heap, 30)
    onlooker.watch_turn(edit world, :belt, 0)
    while world.bear.dancer.at.x < stop { onlooker.watch_turn(edit world, :walk, 30) }
  }

  verdict = world.parade.verdict else panic("the bear should have arrived")
  expect verdict.counted == onlooker.counted.size
  expect verdict.kept == onlooker.counted.size - onlooker.fallen.size
}

test "a heaped trunk with no twine doesn't survive a two-minute walk" {
  set_time_limit(5m)
  var world = World()
  world.apply(:new_bale)
  heap_by_hand(edit world, 60)
  expect world.bear.costume.worn == 1037
  expect walk_in(edit world, 120) < 33
}

test "with its loops untied, the villagers' bear scores under a third at any pace" {
  set_time_limit(5m)
  var world = World()
  for _ in 0..12 { untie_directly(edit world, 0) }
  expect walk_in(edit world, each(60, 120, 240)) < 33
}

test "well tied, it mostly survives a slow walk, but wins hardly anyone" {
  set_time_limit(5m)
  var world = World()
  expect walk_in(edit world, each(90, 240)) >= 75 and world.crowd.following <= 2
}

test "it keeps about 84% in a brisk walk" {
  set_time_limit(5m)
  var world = World()
  expect (walk_in(edit world, 35) - 84).abs() <= 5
}

test "one tight belt keeps most of a heaped trunk through a four-minute walk" {
  set_time_limit(5m)
  var world = World()
  world.apply(:new_bale)
  heap_by_hand(edit world, 60)
  belt_directly(edit world)
  expect walk_in(edit world, 240) > 50
}
