// Heaping, tying and untying by hand, and the loops that straw lies over or hides.
import shading { vec2 }
import ../report { Report }
import ../rules/body { Limb }
import ../scene/eye
import ../world {
  Input, Move, World, drag_between_pixels, heap_by_hand, hold_at_pixel, inputs_for, lead_to, loops,
  new_bale_on_desktop, press_in_picture, press_in_window, run, stroll_to, twine_left, walking,
}

fn warns_of_loose_straw(edit world: World) -> Bool {
  world.apply(:choose(:dance))
  Report(world).hint == "Nothing is tied on, so the first stamps will shake it all off."
}

// The bare trunk was tied, and then about a thousand straws were heaped on it.
fn heaped_over_loop() -> World {
  var world = new_bale_on_desktop()
  drag_between_pixels(edit world, :tie, vec2(500, 320), vec2(665, 320))
  expect twine_left(world) == "15.3 m"
  hold_at_pixel(edit world, :heap, vec2(550, 320))
  expect world.bear.costume.worn == 1037
  world
}

// A thigh has a loop, which the trunk's straw hides, and the trunk has a belt just above that.
fn belted_over_thigh() -> World {
  var world = new_bale_on_desktop()
  hold_at_pixel(edit world, :heap, vec2(518, 385))
  drag_between_pixels(edit world, :tie, vec2(450, 355), vec2(620, 355))
  hold_at_pixel(edit world, :heap, vec2(550, 320))
  drag_between_pixels(edit world, :tie, vec2(440, 340), vec2(680, 340))
  expect loops(world).map(cord => cord.limb) == [:right_thigh, :trunk]
  expect twine_left(world) == "13.5 m" and eye.band(world.bear, 0).shown == 0
  world
}

test "heaping far from any straw is reported, once" {
  var world = World()
  world.apply(:new_bale)
  lead_to(edit world, 4, walking)
  heap_by_hand(edit world, 10)
  expect world.take_mishaps() == [:no_straw]
  expect world.take_mishaps().is_empty()
}

test "at the first doorstep, the heap is out of reach" {
  var world = new_bale_on_desktop()
  stroll_to(edit world, 5)
  world.apply(:choose(:heap))
  run(edit world, 3)
  heap_by_hand(edit world, 60)
  expect world.take_mishaps() == [:no_straw] and Report(world).worn == 0
}

test "a loop is refused once the twine has run out, and Undo goes back to the one before" {
  set_time_limit(2m)
  var world = new_bale_on_desktop()
  hold_at_pixel(edit world, :heap, vec2(550, 320), steps: 59)
  expect world.bear.costume.worn == 1020
  for _ in 0..7 {
    drag_between_pixels(edit world, :tie, vec2(440, 320), vec2(560, 320))
  }

  expect world.take_mishaps().is_empty() and twine_left(world) == "0.3 m"

  drag_between_pixels(edit world, :tie, vec2(440, 320), vec2(560, 320))
  expect world.take_mishaps() == [:no_twine] and twine_left(world) == "0.3 m"
  world.apply(:undo)
  expect twine_left(world) == "2.6 m"
}

test "a new bale or another tool takes the twine out of the player's hand" {
  var world = World()
  world.apply(:choose(:tie))
  press_in_window(edit world, 0.5, 0.55)
  world.apply(:point(vec2(0.52, 0.55)))
  world.step()
  expect world.player.hand.grasp is :hauling(_)

  world.apply(each(Input.new_bale, Input.choose(:untie), Input.choose(:watch)))
  world.step()
  expect world.player.hand.grasp is :open
}

test "whatever the player does, every stalk is on the bear or bound for the street" (
  moves: [Move; 12],
) {
  set_time_limit(2m)
  var world = World()
  for move in moves {
    for input in inputs_for(move) { world.apply(input) }
    for _ in 0..4 { world.step() }
  }

  for id, stalk in world.bear.stalks {
    expect stalk.pose.center.is_finite() and stalk.pose.heading.is_finite()
    if world.bear.costume.seats[id] is some(seat) and stalk.arrival == 1 {
      expect not stalk.is_lying
      expect (stalk.pose.center - world.bear.bone(seat.limb).origin).length() < 1.5
    }
  }
}

test "straw that's heaped over a loop is seen to lie over it, and it can be untied where it shows" {
  var world = heaped_over_loop()
  expect eye.band(world.bear, 0).is_buried()

  speck = eye.specks(world.bear, 0).max_by(it => it.shown) else panic("a loop has pixels")
  press_in_picture(edit world, :untie, speck.at)
  expect twine_left(world) == "16.0 m"
}

test "Dance warns that nothing is tied on, though there's a loop under the straw" {
  var world = heaped_over_loop()
  expect warns_of_loose_straw(edit world)
}

test "a belt is an unbroken band until more is heaped, and so is a second loop round it all" {
  var world = new_bale_on_desktop()
  hold_at_pixel(edit world, :heap, vec2(550, 320), steps: 30)
  drag_between_pixels(edit world, :tie, vec2(460, 320), vec2(680, 320))
  expect world.bear.costume.worn == 527 and eye.band(world.bear, 0).is_unbroken()

  hold_at_pixel(edit world, :heap, vec2(550, 320), steps: 39)
  expect world.bear.costume.worn == 1207 and eye.band(world.bear, 0).is_buried()
  expect not warns_of_loose_straw(edit world)

  drag_between_pixels(edit world, :tie, vec2(440, 320), vec2(700, 320))
  expect eye.band(world.bear, 1).is_unbroken() and eye.band(world.bear, 0).is_buried()
}

test "a touch below a belt unties it, and not the thigh's loop that's hidden there" {
  var world = belted_over_thigh()
  hidden = loops(world)[0]
  hold_at_pixel(edit world, :untie, vec2(520, 354))
  expect twine_left(world) == "15.3 m"
  hold_at_pixel(edit world, :untie, vec2(520, 358))
  expect loops(world) == [hidden]
}

test "a hard pull from over a hidden loop leaves it just as it was" {
  var world = belted_over_thigh()
  hidden = loops(world)[0]
  drag_between_pixels(edit world, :tie, vec2(520, 359), vec2(720, 359))
  expect loops(world)[0] == hidden
}

test "a loop that's tied behind the mask or the trunk's straw can't be untied, but can be undone" {
  var world = new_bale_on_desktop()
  (limb, from, to, touched) = each(
    (Limb.head, vec2(500, 215), vec2(560, 215), vec2(550, 218)),
    (Limb.right_thigh, vec2(450, 355), vec2(540, 355), vec2(525, 358)),
  )

  if limb is :right_thigh { hold_at_pixel(edit world, :heap, vec2(550, 320)) }
  drag_between_pixels(edit world, :tie, from, to)
  expect loops(world).map(cord => cord.limb) == [limb] and twine_left(world) == "15.6 m"
  hold_at_pixel(edit world, :untie, touched)
  expect twine_left(world) == "15.6 m"
  world.apply(:undo)
  expect twine_left(world) == "16.0 m"
}
