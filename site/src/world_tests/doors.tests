// The figures at the doors and the purse, danced by the player and by the villagers.
import shading { vec2 }
import ../camera { Window }
import ../play/parade { Verdict }
import ../report { Report }
import ../rules/door { Door }
import ../street
import ../world {
  World, belt_directly, dance_at, dance_until, heap_by_hand, lead_to, on_desktop, point_in_picture,
  press_in_window, run, spinning, stroll_to, tighten_directly, untie_directly, walk_in, walking,
  watch_to_bonfire,
}

fn firm_stamps(world: World) -> Int {
  world.parade.footprints.count(stamp => stamp.strength >= 0.5)
}

fn purse_for_all_five(is_tightened: Bool) -> Int {
  var world = World()
  for door in Door.all {
    stroll_to(edit world, door.x)
    for index in 0..world.bear.costume.twine.loops.size {
      if is_tightened { tighten_directly(edit world, index, 1) }
    }

    dance_at(edit world, door)
  }

  stroll_to(edit world, street.length + 0.2)
  Report(world).purse
}

test "the first door counts firm stamps, pays at the eighth, and never again" {
  set_time_limit(5m)
  var world = World()
  expect Report(world).doorstep is none

  // The soft stamps of coming up to it add nothing.
  stroll_to(edit world, 5)
  expect Report(world).doorstep == "0 of 8 stamps"
  expect Report(world).hint == "Drag up toward the houses, and hold, to stamp on the spot."

  dance_until(edit world, :stamp, report => report.doorstep == "7 of 8 stamps")
  expect firm_stamps(world) == 7 and Report(world).purse == 0
  dance_until(edit world, :stamp, report => report.purse > 0)
  pence = world.bear.costume.worn / 100
  expect firm_stamps(world) == 8 and Report(world).purse == pence
  expect Report(world).doorstep == "Paid {pence}p"

  for x in [F32(5), 6.5, 5] {
    stroll_to(edit world, x)
    press_in_window(edit world, 0.5, 0.3)
    run(edit world, 5)
  }

  expect Report(world).purse == pence
}

test "each door's progress counts up by ones from 0, and nothing is paid until it's all danced" {
  set_time_limit(5m)
  var world = on_desktop()
  (x, move, asked) = each<(F32, door.Move, Int)>(
    (5, :stamp, 8),
    (11, :spin, 3),
    (17, :stamp, 12),
    (23, :spin, 4),
    (29, :spin, 6),
  )

  stroll_to(edit world, x)
  var shown = List<Text>()
  dance_until(edit world, move, report => {
    words = report.doorstep else panic("the bear should stay on the doorstep")
    if words.starts_with("Paid") { return true }
    expect report.purse == 0
    if shown.last() != words { shown.push(words) }
    false
  })

  expect shown == List.filled_by(asked, done => "{done} of {asked} {move.name}s")
  expect Report(world).purse > 0
}

test "a figure outlasts a pause and a change of tools, but not leaving the doorstep" {
  set_time_limit(5m)
  var world = World()
  stroll_to(edit world, 11)
  expect Report(world).hint == "Drag far up toward the houses, and hold, to spin on the spot."

  // Without the hat's two loops, the first spin leaves plenty of straw to mend with.
  for _ in 0..2 { untie_directly(edit world, 2) }
  dance_until(edit world, :spin, report => report.doorstep == "1 of 3 spins")
  run(edit world, 2)
  stayed = world.bear.costume.seats.map(place => place is not none)
  heap_by_hand(edit world, 12)
  belt_directly(edit world)
  mended = world.bear.costume.worn
  expect mended > stayed.count(it => it) + 200 and Report(world).doorstep == "1 of 3 spins"

  has_left = each(false, true)
  if has_left {
    stroll_to(edit world, each(F32(9.7), 12.3))
    expect Report(world).doorstep is none
    stroll_to(edit world, 11)
    expect Report(world).doorstep == "0 of 3 spins"
  }

  dance_until(edit world, :spin, report => report.purse > 0)
  seats = world.bear.costume.seats
  throughout = List.filled_by(4000, id => stayed[id] and seats[id] is not none).count(it => it)
  expect world.bear.costume.worn > throughout + 100
  expect Report(world).purse == (if has_left { world.bear.costume.worn } else { throughout }) / 100
}

test "a skipped door can be gone back to, until the bonfire closes the purse" {
  set_time_limit(5m)
  var world = World()
  for door in [Door.second, :first, :third, :fourth] { dance_at(edit world, door) }
  from_doors = Report(world).purse
  lead_to(edit world, street.length, walking)
  arrived = Report(world)
  from_lanterns = arrived.lanterns * (arrived.verdict?.kept else 0) / 1000
  expect from_lanterns > 0 and arrived.purse == from_doors + from_lanterns
  expect arrived.takings
    == "{from_doors}p from 4 doors and {from_lanterns}p from {arrived.lanterns} lanterns."

  stroll_to(edit world, 29)
  press_in_window(edit world, 0.5, 0.15)
  run(edit world, 8)
  later = Report(world)
  expect later.lanterns > arrived.lanterns and later.doorstep is none
  expect (later.purse, later.gifts, later.takings, later.verdict)
    == (arrived.purse, arrived.gifts, arrived.takings, arrived.verdict)

  world.apply(:new_bale)
  expect Report(world).purse == 0 and Report(world).gifts.all(gift => gift is none)
  expect world.parade.purse.is_asking(:first) and Report(world).takings is none
}

test "walked straight to the bonfire, the villagers' bear earns under 10p" {
  set_time_limit(5m)
  var world = World()
  _ = walk_in(edit world, 90)
  expect Report(world).purse < 10
}

test "spun straight there, it finishes no figure" {
  set_time_limit(5m)
  var world = World()
  lead_to(edit world, street.length, spinning)
  expect world.parade.purse.doors_paid() == 0
}

test "with all five figures danced it earns at least 150p, and more if its loops are pulled tight" {
  set_time_limit(10m)
  expect 150 <= purse_for_all_five(is_tightened: false) < purse_for_all_five(is_tightened: true)
}

test "held just below the tally, the bear makes three spins on the spot in five seconds" {
  set_time_limit(5m)
  var world = World()
  (aspect, below_tally) = each((F32(1100.0 / 640.0), F32(0.11)), (F32(360.0 / 700.0), F32(0.17)))
  world.set_window(Window { aspect })

  // It's still coasting, and the camera hasn't caught up with it.
  lead_to(edit world, 10.8, 0.66)
  point_in_picture(
    edit world,
    vec2(world.bear.dancer.at.x, world.camera().from_window(vec2(0, below_tally)).y),
  )
  world.apply(:press)
  for step in 0..5 * 60 {
    world.step()
    expect step < 5 or world.bear.dancer.spin > 0
  }

  expect world.parade.purse.gift(:second) is not none and (world.bear.dancer.at.x - 11).abs() < 0.5
}

test "left alone, the villagers stop and dance all five figures, and set no best" {
  set_time_limit(5m)
  var world = World()
  expect watch_to_bonfire(edit world) < 0.01
  expect Report(world).gifts.all(gift => (gift else 0) > 0)
  expect world.contest.best == 0 and Report(world).standing() is none
}

test "the villagers' first parade earns 102p, down to the straw and the penny" {
  set_time_limit(5m)
  var world = on_desktop()
  run(edit world, 53)
  report = Report(world)
  expect report.gifts == [35, 23, 16, 10, 4] and report.purse == 102
  expect report.verdict == Verdict { kept: 403, counted: 3720, stamps: 107, spins: 34 }
  expect report.takings == "88p from 5 doors and 14p from 36 lanterns."
}

test "handed a bare figure at 14 meters, they dance the last three for nothing" {
  set_time_limit(5m)
  var world = World()
  world.apply(:new_bale)
  stroll_to(edit world, 14)
  expect watch_to_bonfire(edit world) < 0.01
  expect Report(world).gifts == [none, none, 0, 0, 0]
}

test "they finish the player's figure, wherever on the doorstep it was begun" {
  set_time_limit(5m)
  var world = World()
  stroll_to(edit world, each(F32(10.05), 11, 11.9))
  dance_until(edit world, :spin, report => report.doorstep == "2 of 3 spins")
  world.apply(:choose(:watch))
  run(edit world, 1)
  expect world.parade.purse.gift(:second) is not none
}

test "handed a bear that's spinning past a door, they stop it in time" {
  set_time_limit(5m)
  var world = World()
  lead_to(edit world, 11.9, spinning)
  expect Report(world).doorstep == "2 of 3 spins"
  expect watch_to_bonfire(edit world) < 0.01 and world.parade.purse.gift(:second) is not none
}

test "wherever they're handed it, and however it's moving, they dance the doors ahead and arrive" {
  set_time_limit(10m)
  var world = World()
  world.apply(:new_bale)
  lead_to(edit world, each(F32(3.2), 4.6, 11.2, 16.5, 18.3, 23.4, 28.8, 30.5), spinning)
  press_in_window(edit world, each(F32(0.1), 0.41, 0.9), each(F32(0.1), 0.9))
  run(edit world, 1)
  (x, before) = (world.bear.dancer.at.x, Report(world).gifts)

  // They never take it back, but it may need a moment to stop.
  expect watch_to_bonfire(edit world) < 0.15
  for door in Door.all {
    gift = world.parade.purse.gift(door)
    if x < door.x + 0.85 { expect gift == 0 }
    if x > door.x + 1.1 { expect gift == before[Int(door)] }
  }
}
