// Leading the bear with Dance, and that a look along the street makes no difference to a drag.
import shading { vec2 }
import ../camera { Window }
import ../play/hand { Tool }
import ../report { Report }
import ../street
import ../world {
  World, desktop, hold_at_pixel, inputs_for, on_desktop, press_in_window, run, stroll_to,
  watch_to_bonfire,
}

type Moments = Int where 0 <= it <= 40

test "a touch takes the bear over, and it follows the pointer until it's let go" {
  var world = World()
  press_in_window(edit world, 0.7, 0.55)
  run(edit world, 3)
  expect world.player.tool == :dance and world.bear.dancer.at.x > 2

  world.apply(:release)
  run(edit world, 3)
  expect world.bear.dancer.vigor < 0.01
  expect world.camera().shot.x.is_near(world.bear.dancer.at.x, 0.01)
}

test "the bear can be made to spin in a phone's narrow window" {
  var world = World()
  world.set_window(Window { aspect: 0.45 })
  press_in_window(edit world, 0.98, 0.6)
  run(edit world, 3)
  expect world.bear.dancer.spin > 8
}

test "during any drag, the map makes no difference to the bear" (tool: Tool, x: i8, y: i8, at: u8) {
  set_time_limit(2m)
  var world = World()
  for input in inputs_for(:drag(tool, x, y)) { world.apply(input) }

  var distracted = copy world
  distracted.apply(:look_at(F32(at) / 8))
  for _ in 0..20 {
    world.step()
    distracted.step()
  }

  expect distracted.bear.dancer == world.bear.dancer
  expect distracted.bear.costume.twine == world.bear.costume.twine
  expect distracted.bear.costume.seats == world.bear.costume.seats
}

test "just after a look along the map, dancing on the spot still finishes the door's figure" {
  set_time_limit(5m)
  var world = on_desktop()
  stroll_to(edit world, 5.4)
  press_in_window(edit world, 0.5, 200 / desktop.y)
  while Report(world).doorstep != "5 of 8 stamps" { world.step() }
  world.apply(:release)
  run(edit world, 2)

  world.apply(:look_at(street.length))
  run(edit world, 2)
  world.apply(:look_at(none))
  for _ in 0..each(0, 30, 60) { world.step() }
  hold_at_pixel(edit world, :dance, vec2(550, 200), steps: 180)
  expect world.bear.dancer.at.x.is_near(5.4, 0.05) and Report(world).doorstep == "Paid 36p"
}

// The pointer may still be on the map when the drag begins, as a second finger can be.
test "whenever and wherever the player has looked, the same drag is the same dance" (
  place: u8,
  looking: Moments,
  waiting: Moments?,
  x: u8,
  y: u8,
) {
  set_time_limit(5m)
  var world = World()
  world.apply(:choose(:dance))

  var distracted = copy world
  distracted.apply(:look_at(F32(place) / 8))
  for step in 0..looking + (waiting else 0) + 20 {
    if step == looking and waiting is not none { distracted.apply(:look_at(none)) }
    if step == looking + (waiting else 0) {
      press_in_window(edit world, F32(x) / 255, F32(y) / 255)
      press_in_window(edit distracted, F32(x) / 255, F32(y) / 255)
    }

    world.step()
    distracted.step()
  }

  expect distracted.bear.dancer == world.bear.dancer
}

test "while the villagers look back along the trail, a drag above the bear dances it on the spot" {
  set_time_limit(5m)
  var world = World()
  _ = watch_to_bonfire(edit world)
  run(edit world, 10)
  x = world.bear.dancer.at.x
  expect not world.camera().can_see(x)

  press_in_window(edit world, 0.5, 0.3)
  run(edit world, 3)
  expect world.bear.dancer.at.x.is_near(x, 0.01) and world.bear.dancer.vigor > 0.5
}
