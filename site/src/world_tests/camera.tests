// Where the camera looks, and the room that it leaves for the page's words and tools.
import random
import shading { Vec2, vec2 }
import ../camera { Window }
import ../play/hand { Tool }
import ../scene/eye
import ../scene/figure
import ../scene/straw
import ../street
import ../world {
  Input, World, cross_street, heap_by_hand, heap_directly, loops, press_in_picture, press_in_window,
  run, tie_directly, twine_left,
}

// A padded trunk, with the tying tool, once the camera has come to rest.
fn ready_to_tie() -> World {
  var world = World()
  world.apply(:new_bale)
  heap_by_hand(edit world, 29)
  world.apply(:choose(:tie))
  run(edit world, 1)
  world
}

// The window's size, and the heights of its header and its footer, in pixels.
fn window_of(size: Vec2, header: F32, footer: F32) -> Window {
  Window { aspect: size.x / size.y, covered: header / size.y, covered_below: footer / size.y }
}

// No twine is under the footer, and no straw that's worn is under the header.
fn expect_in_clear(world: World) {
  top = world.camera().from_window(vec2(0, world.camera().window.covered)).y
  bottom = world.camera().from_window(vec2(0, 1 - world.camera().window.covered_below)).y
  for painted in figure.strokes(world.bear) {
    if painted.finish is :twine { expect painted.from.y + painted.radius < bottom }
  }

  for id, stalk in world.bear.stalks {
    expect world.bear.costume.seats[id] is none or straw.stroke_of(stalk, 1).from.y > top
  }
}

// Touches the middle of what shows of a loop's front.
fn untie_where_seen(edit world: World, index: Size) {
  seen = eye.specks(world.bear, index).filter(speck => speck.is_in_front and speck.shown > 0.5)
  expect not seen.is_empty()
  press_in_picture(edit world, :untie, seen[seen.size / 2].at)
  world.apply(:release)
}

test "the camera goes where the map is pointed at, and then back to the bear" {
  var world = World()
  world.apply(:new_bale)
  world.apply(:look_at(20))
  run(edit world, 3)
  expect world.camera().shot.x.is_near(20, 0.1)
  world.apply(:look_at(none))
  run(edit world, 3)
  expect world.camera().shot.x.is_near(0, 0.1)
}

test "a touch on the map doesn't snap the twine that's in hand" {
  var world = ready_to_tie()
  press_in_window(edit world, 0.4, 0.5)
  world.apply(:point(vec2(0.6, 0.5)))
  run(edit world, 1)
  before = world.bear.costume.twine
  expect before.loops.size == 1

  world.apply(:look_at(16))
  run(edit world, 1)
  expect world.bear.costume.twine == before
}

test "a pointer that's held still ties nothing while the camera comes back from the map" {
  var world = ready_to_tie()
  world.apply(:look_at(3))
  run(edit world, 2)
  world.apply(:look_at(none))
  press_in_window(edit world, 0.2, 0.5)
  run(edit world, 2)
  expect world.bear.costume.twine.spare == 16_000

  world.apply(:release)
  run(edit world, 3)
  expect world.camera().shot.x.is_near(0, 0.01)
}

test "the whole bear stays below the page's words, and the drag that spins it is below them too" {
  set_time_limit(5m)
  var world = World()
  (aspect, covered) =
    each((F32(0.5), F32(0.31)), (F32(0.56), F32(0.35)), (F32(1), F32(0.36)), (F32(1.78), F32(0.2)))

  world.set_window(Window { aspect, covered })
  world.apply(:choose(:dance))
  run(edit world, 2)
  press_in_window(edit world, 0.5, covered + 0.02)
  for step in 0..4 * 60 {
    if step == 120 {
      expect world.bear.dancer.spin > 8
      world.apply(:choose(:heap))
    }

    world.step()
    words = world.camera().from_window(vec2(0, covered)).y
    for id, stalk in world.bear.stalks {
      expect world.bear.costume.seats[id] is none or straw.stroke_of(stalk, 1).from.y > words
    }
  }
}

// These are the page's own measurements.
test "in each window, wherever the bear stands, all twelve loops are clear and can be untied" {
  set_time_limit(10m)
  var world = World()
  (size, header, footer) = each<(Vec2, F32, F32)>(
    (vec2(700, 340), 44, 106),
    (vec2(480, 320), 65, 106),
    (vec2(568, 320), 71, 106),
    (vec2(667, 375), 43, 106),
    (vec2(320, 480), 123, 127),
    (vec2(1100, 640), 54, 96),
  )

  world.set_window(window_of(size, header, footer))
  cross_street(edit world, each(F32(1), 0, -1))
  world.apply(:choose(:untie))
  run(edit world, 3)
  expect_in_clear(world)

  for index in reverse 0..12 {
    others = loops(world)[..index].list()
    untie_where_seen(edit world, index)
    expect loops(world) == others
    for _ in 0..10 { world.step() }
  }

  expect twine_left(world) == "16.0 m"
}

test "in whatever order the villagers' loops are untied, the loosened straw hides none of the rest" {
  set_time_limit(5m)
  var rng = random.new(each(0..12)), world = World()
  cross_street(edit world, F32(rng.below(3) - 1))
  world.apply(:choose(:untie))
  run(edit world, 3)
  for left in reverse 1..=12 {
    index = rng.below(left)
    number = loops(world)[index].number
    untie_where_seen(edit world, index)
    expect loops(world).size == left - 1 and loops(world).all(cord => cord.number != number)
    for _ in 0..20 { world.step() }
  }
}

test "in any window, even the lowest and slackest loop is clear of the hint and the tools" {
  set_time_limit(10m)
  var rng = random.new(each(0..12)), world = World()
  (least_width, least_height) = if rng.below(2) == 0 { (480, 320) } else { (320, 480) }
  size = vec2(F32(least_width + rng.below(400)), F32(least_height + rng.below(200)))
  world.set_window(window_of(size, F32(rng.between(40, 150)), F32(rng.between(90, 130))))

  // A loop round an overfull ankle hangs down to the snow once its straw has gone.
  heap_directly(edit world, :left_shin, 440, 280)
  tie_directly(edit world, :left_shin, rng.between(300, 440))
  press_in_window(edit world, 0.5, 0)
  run(edit world, rng.below(4))
  cross_street(edit world, F32(rng.float()) * 1.5 - 0.5)
  world.apply(:choose([Tool.heap, :tie, :untie][rng.below(3)]))
  run(edit world, 3)
  expect_in_clear(world)
}

test "the room that the tools need makes no difference to a dance, even one that's begun at once" {
  var world = World()
  world.set_window(window_of(vec2(700, 340), 44, 0))
  var cramped = copy world
  cramped.set_window(window_of(vec2(700, 340), 44, 106))
  for tool in [Tool.untie, :dance] {
    for input in [Input.choose(tool), :point(vec2(0.65, 0.5)), :press] {
      world.apply(input)
      cramped.apply(input)
    }

    run(edit world, 1)
    run(edit cramped, 1)
  }

  expect cramped.bear.dancer == world.bear.dancer and world.bear.dancer.at.x > 0.3
}
