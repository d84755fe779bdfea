// What the villagers do with a bear, whose bear it is, and taking a new bale.
import shading { vec2 }
import ../play/hand { Tool }
import ../play/show { Show }
import ../report { Report }
import ../scene/eye
import ../street
import ../world {
  World, bale_number, belt_directly, hand_over, heap_by_hand, inputs_for, interrupted, lead_to,
  loops, point_in_picture, press_in_picture, press_in_window, run, spinning,
}

type DressingSteps = Int where 0 <= it <= 500

test "left alone, the villagers parade a bear, look back along its trail, and dress another" {
  set_time_limit(3m)
  var world = World()
  run(edit world, 53)
  verdict = world.parade.verdict else panic("the bear should have arrived")
  expect verdict.counted == 3720 and 5 < verdict.percent() < 20

  run(edit world, 12)
  expect world.camera().shot.x < 10 and world.bear.dancer.at.x > street.length

  run(edit world, 16)
  expect world.show.act is :dancing and world.parade.verdict is none
  expect world.bear.costume.worn > 3400
}

test "asked to take over a bare figure, the villagers dress it" {
  var world = World()
  world.apply(:new_bale)
  world.apply(:choose(:watch))
  run(edit world, 1)
  expect world.bear.costume.worn > 500
}

test "a touch while the villagers are dressing a bear takes over the heaping" {
  var world = World()
  world.apply(:new_bale)
  world.apply(:choose(:watch))
  run(edit world, 1)
  worn = world.bear.costume.worn
  expect Report(world).hint == "The villagers are dressing a new bear."

  // Choosing to watch again changes nothing.
  world.apply(:choose(:watch))
  expect world.show.act is :dressing(_)

  press_in_window(edit world, 0.9, 0.1)
  run(edit world, 1)
  expect world.player.tool == :heap and world.bear.costume.worn == worn
}

test "the villagers finish dressing a bear that the player didn't touch" {
  var world = interrupted(120, :heap)
  hand_over(edit world)
  expect (world.bear.costume.worn, world.bear.costume.twine.loops.size) == (3720, 12)
  expect world.parade.score.counted() == 3720
}

test "wherever they're interrupted, they finish just if the player left the bear alone" (
  steps: DressingSteps,
  tool: Tool,
  drag: (i8, i8)?,
) {
  set_time_limit(5m)
  var world = interrupted(steps, tool)
  before = copy world.bear.costume
  if drag is some((x, y)) {
    for input in inputs_for(:drag(tool, x, y)) { world.apply(input) }
  }

  is_led = world.player.hand.grasp is :leading
  if tool is not :watch { world.step() }
  world.apply(:release)
  handed = copy world.bear.costume
  is_left_alone = not is_led and handed.seats == before.seats and handed.twine == before.twine

  hand_over(edit world)
  costume = world.bear.costume
  if is_left_alone {
    expect (costume.worn, costume.twine.loops.size) == (3720, 12)
  } else {
    expect costume.seats == handed.seats and costume.twine == handed.twine
  }
}

test "they dance it as it is if the player heaped, tied, pulled, untied or led it" {
  // By now they've heaped all of the straw, and are pulling on the belt.
  var world = interrupted(325, :heap)
  expect loops(world).size == 1
  (knot, waist) = (eye.front_of(world.bear, 0), street.project(world.bear.waist()))
  (tool, from, to) = each(
    (Tool.heap, waist, waist),
    (Tool.tie, waist - vec2(1, 0.3), waist + vec2(0.3, -0.3)),
    (Tool.tie, knot, knot + vec2(0.5, 0)),
    (Tool.untie, knot, knot),
    (Tool.dance, waist, waist + vec2(0.3, 0)),
  )

  press_in_picture(edit world, tool, from)
  point_in_picture(edit world, to)
  world.step()
  world.apply(:choose(:watch))
  expect world.show.act is :dancing

  // Of those, only leading it leaves no work that a new bale has to ask about.
  world.apply(:want_bale)
  expect world.take_question() == (tool is not :dance)
}

test "handed a bear that the player dressed, the villagers dance it as it is" {
  var world = World()
  world.apply(:new_bale)
  heap_by_hand(edit world, 9)
  belt_directly(edit world)
  world.apply(:choose(:watch))
  run(edit world, 2)
  expect world.bear.dancer.at.x > 1
  expect 0 < world.bear.costume.worn <= 170 and world.bear.costume.twine.loops.size == 1
}

test "handed a bear that has lost all of its straw, the villagers keep its trail" {
  var world = World()
  world.apply(:new_bale)
  heap_by_hand(edit world, 9)
  lead_to(edit world, 3, spinning)
  run(edit world, 2)
  before = Report(world)
  expect before.worn == 0 and before.trail.sum() > 100

  world.apply(:choose(:watch))
  run(edit world, 1)
  expect Report(world).trail == before.trail and Report(world).progress > before.progress
}

test "the villagers keep a bear that the player dressed, with its trail, score and lanterns" {
  set_time_limit(5m)
  var world = World()
  world.apply(:new_bale)
  heap_by_hand(edit world, 120)
  belt_directly(edit world)
  world.apply(:choose(:watch))
  run(edit world, 61)
  arrived = Report(world)
  expect arrived.verdict is not none and arrived.lanterns > 0 and arrived.trail.sum() > 0
  expect world.camera().shot.x < 25
    and arrived.hint == "The trail shows where the costume gave way."

  run(edit world, 75)
  expect Report(world) == Report { ..arrived, hint: "Take a new bale to start another bear." }
  expect world.camera().shot.x.is_near(world.bear.dancer.at.x, 0.01) and world.darkness == 0

  world.apply(:want_bale)
  expect not world.take_question()
  hand_over(edit world)
  expect world.bear.costume.worn == 3720
}

test "whatever made a bear the player's, the villagers never replace it" {
  set_time_limit(5m)
  var world = World()
  (is_bare, seconds, tool) = each(
    (true, 1, Tool.dance),
    (true, 1, Tool.tie),
    (false, 0, Tool.heap),
    (false, 0, Tool.untie),
    (false, 5, Tool.dance),
    (false, 66, Tool.dance),
  )

  if is_bare { world.apply(:new_bale) }
  run(edit world, seconds)

  // That's on the villagers' belt, if there is one.
  start = street.project(world.bear.bone(:trunk).along(0.45)) + vec2(0.1, 0.1)
  press_in_picture(edit world, tool, start)
  point_in_picture(edit world, start - vec2(0.3, 0))
  world.step()

  before = bale_number(world)
  world.apply(:choose(:watch))
  run(edit world, 76)
  expect bale_number(world) == before and world.parade.verdict is not none
  expect world.camera().can_see(world.bear.dancer.at.x)
}

test "a new bale brings back all of the straw and twine, and a fresh crowd" {
  var world = World()
  run(edit world, 7)
  expect Report(world).lanterns == world.crowd.following > 0

  world.apply(:new_bale)
  report = Report(world)
  expect (report.worn, report.on_street, report.spare_twine) == (0, 4000, 16_000)
  expect (report.lanterns, report.trail.sum(), report.progress) == (0, 0, 0)
}

test "the villagers tie each bear differently" {
  var world = World(), shows = List<Show>()
  for _ in 0..2 {
    world.apply(:new_bale)
    shows.push(world.show)
  }

  expect shows[0] != shows[1]
}
