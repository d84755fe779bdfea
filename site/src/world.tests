import random
import ./motion/bone { meters }
import ./report { Report }
import ./rules/body { Along, Limb }
import ./scene/eye
import ./scene/figure
import ./scene/straw

// ## The window, and the three kinds of place in it

// The header has `covered` that share of the window, and the footer has `covered_below` that share.
pub fn set_aspect(edit world: World, aspect: F32, covered: F32 = 0, covered_below: F32 = 0) {
  (world.camera.aspect, world.camera.covered, world.camera.covered_below) =
    (aspect, covered, covered_below)
}

// A place in the window runs from (0, 0) to (1, 1).
pub fn press_in_window(edit world: World, x: F32, y: F32) {
  world.apply(:point(vec2(x, y)))
  world.apply(:press)
}

// A place in the picture is in meters, and stays put as the camera moves.
pub fn point_in_picture(edit world: World, place: Vec2) {
  view = world.camera.view()
  world.apply(:point((place - view.top_left) / view.size))
}

pub fn press_in_picture(edit world: World, tool: Tool, place: Vec2) {
  world.apply(:choose(tool))
  point_in_picture(edit world, place)
  world.apply(:press)
}

// A pixel is a place in a window of this size.
pub const desktop: Vec2 = vec2(1100, 640)

pub fn new_bale_on_desktop() -> World {
  var world = World()
  set_aspect(edit world, desktop.x / desktop.y)
  world.apply(:new_bale)
  run(edit world, 3)
  world
}

// Presses at one pixel, holds at another, lets go, and waits for a second.
pub fn drag_between_pixels(edit world: World, tool: Tool, from: Vec2, to: Vec2, steps: Int = 60) {
  for input in [Input.choose(tool), :point(from / desktop), :press, :point(to / desktop)] {
    world.apply(input)
  }

  for _ in 0..steps { world.step() }
  world.apply(:release)
  run(edit world, 1)
}

pub fn hold_at_pixel(edit world: World, tool: Tool, pixel: Vec2, steps: Int = 60) {
  drag_between_pixels(edit world, tool, pixel, pixel, steps: steps)
}

// ## Waiting and watching

pub fn run(edit world: World, seconds: Int) {
  for _ in 0..seconds * 60 { world.step() }
}

// The villagers have been dressing it for this long, and the player has just chosen a tool.
pub fn interrupted(steps: Int, tool: Tool) -> World {
  var world = World()
  world.apply(:new_bale)
  world.apply(:choose(:watch))
  for _ in 0..steps { world.step() }
  world.apply(:choose(tool))
  world
}

// Hands the bear to the villagers, and waits until they set off.
pub fn hand_over(edit world: World) {
  world.apply(:choose(:watch))
  for _ in 0..20 * 60 {
    if world.show.act is :dancing { return }
    expect world.bear.dancer.at.x == 0 and world.parade.score.counted() == 0
    world.step()
  }

  panic("they should have set off")
}

// Lets the villagers dance the bear to the bonfire. Returns how far they ever took it back.
pub fn watch_to_bonfire(edit world: World) -> F32 {
  world.apply(:choose(:watch))
  var farthest = world.bear.dancer.at.x, setback: F32 = 0
  for _ in 0..70 * 60 {
    if world.parade.verdict is not none { return setback }
    world.step()
    farthest = max(farthest, world.bear.dancer.at.x)
    setback = max(setback, farthest - world.bear.dancer.at.x)
  }

  panic("the bear should have arrived")
}

// ## Dressing

// Holds the heaping tool over the trunk.
pub fn heap_by_hand(edit world: World, steps: Int) {
  press_in_picture(edit world, :heap, street.project(world.bear.waist()))
  for _ in 0..steps { world.step() }
  world.apply(:release)
}

// ## Leading

// Where to hold the pointer, across the window.
pub const walking: F32 = 0.68
pub const spinning: F32 = 0.9

pub fn lead_to(edit world: World, x: F32, pointer: F32) {
  world.apply(:choose(:dance))
  press_in_window(edit world, pointer, 0.52)
  for _ in 0..90 * 60 {
    if world.bear.dancer.at.x >= x { break }
    world.step()
  }

  expect world.bear.dancer.at.x >= x
  world.apply(:release)
}

// Leads the bear to the bonfire in about this long, with a steady tug.
pub fn walk_in(edit world: World, seconds: Int) -> Int {
  ahead = vec2(street.length / F32(seconds) / 1.8 * 2.2, 0)
  world.apply(:choose(:dance))
  world.apply(:press)
  for step in 0..(seconds + 3) * 60 {
    if world.parade.verdict is some(verdict) {
      expect step > (seconds - 3) * 60
      return verdict.percent()
    }

    point_in_picture(edit world, street.project(world.bear.waist()) + ahead)
    world.step()
  }

  panic("the bear should have arrived")
}

// Leads the bear gently, either way, and lets it come to rest near a place on the street.
pub fn stroll_to(edit world: World, x: F32) {
  world.apply(:choose(:dance))
  world.apply(:press)
  while (x - world.bear.dancer.at.x).abs() > 0.1 {
    ahead = vec2((x - world.bear.dancer.at.x).sign() * 0.6, 0)
    point_in_picture(edit world, street.project(world.bear.waist()) + ahead)
    world.step()
  }

  world.apply(:release)
  run(edit world, 1)
}

// Holds the pointer above the bear, at the height for a move, until the report is as wanted.
pub fn dance_until(edit world: World, move: door.Move, is_done: fn(Report) -> Bool) {
  world.apply(:choose(:dance))
  press_in_window(edit world, 0.5, if move is :stamp { 0.3 } else { 0.15 })
  for _ in 0..10 * 60 {
    if is_done(Report(world)) { return world.apply(:release) }
    world.step()
  }

  panic("that's long enough for any figure")
}

pub fn dance_at(edit world: World, door: Door) {
  stroll_to(edit world, door.x)
  dance_until(edit world, door.move, report => report.gifts[Int(door)] is not none)
}

// ## Any input

// Most moves are close to the bear, so that they do something.
pub type Move = near(i8, i8) | far(i8, i8) | drag(Tool, i8, i8) | press | release | new_bale

pub fn inputs_for(move: Move) -> List<Input> {
  match move {
    :near(x, y) => [:point(vec2(F32(x) / 1500, F32(y) / 500) + 0.5)]
    :far(x, y) => [:point(vec2(F32(x), F32(y)) / 40)]
    :drag(tool, x, y) =>
      [Input.choose(tool)] + inputs_for(:near(x, y)) + [:press] + inputs_for(:near(~x, y))
    :press => [:press]
    :release => [:release]
    :new_bale => [:new_bale]
  }
}

// ## Changing the bear without the hand

pub fn heap_directly(edit world: World, limb: Limb, at: Along, straws: Int) {
  for _ in 0..straws { expect world.bear.heap(limb, at) }
}

pub fn tie_directly(edit world: World, limb: Limb, at: Along) { expect world.bear.tie(limb, at) }

pub fn tighten_directly(edit world: World, index: Size, tightness: F32) {
  while world.bear.tighten(index, tightness) is :pulling {}
}

pub fn untie_directly(edit world: World, index: Size) { world.bear.untie(index) }

pub fn belt_directly(edit world: World) {
  index = world.bear.costume.twine.loops.size
  tie_directly(edit world, :trunk, 330)
  tighten_directly(edit world, index, 0.95)
}

// ## Reading

pub fn loops(world: World) -> List<Loop> { world.bear.costume.twine.loops }

pub fn spare(world: World) -> Int { world.bear.costume.twine.spare }

pub fn twine_left(world: World) -> Text { "{(F64(spare(world)) / 1000.0).to_fixed(1)} m" }

pub fn bale_number(world: World) -> u32 { world.bales_opened }

// ## The tests

test "a touch takes the bear over, and it follows the pointer until it's let go" {
  var world = World()
  press_in_window(edit world, 0.7, 0.55)
  run(edit world, 3)
  expect world.tool == :dance and world.bear.dancer.at.x > 2

  world.apply(:release)
  run(edit world, 3)
  expect world.bear.dancer.vigor < 0.01
  expect world.camera.x.is_near(world.bear.dancer.at.x, 0.01)
}

test "heaping far from any straw is reported, once" {
  var world = World()
  world.apply(:new_bale)
  lead_to(edit world, 4, walking)
  heap_by_hand(edit world, 10)
  expect world.take_mishaps() == [:no_straw]
  expect world.take_mishaps().is_empty()
}

test "the bear can be made to spin in a phone's narrow window" {
  var world = World()
  set_aspect(edit world, 0.45)
  press_in_window(edit world, 0.98, 0.6)
  run(edit world, 3)
  expect world.bear.dancer.spin > 8
}

test "the camera goes where the map is pointed at, and then back to the bear" {
  var world = World()
  world.apply(:new_bale)
  world.apply(:look_at(20))
  run(edit world, 3)
  expect world.camera.x.is_near(20, 0.1)
  world.apply(:look_at(none))
  run(edit world, 3)
  expect world.camera.x.is_near(0, 0.1)
}

// A padded trunk, with the tying tool, once the camera has come to rest.
fn ready_to_tie() -> World {
  var world = World()
  world.apply(:new_bale)
  heap_by_hand(edit world, 29)
  world.apply(:choose(:tie))
  run(edit world, 1)
  world
}

test "a touch on the map doesn't snap the twine that's in hand" {
  var world = ready_to_tie()
  press_in_window(edit world, 0.4, 0.5)
  world.apply(:point(vec2(0.6, 0.5)))
  run(edit world, 1)
  before = world.bear.costume.twine
  expect before.loops.size == 1

  world.apply(:look_at(16))
  run(edit world, 1)
  expect world.bear.costume.twine == before
}

test "a pointer that's held still ties nothing while the camera comes back from the map" {
  var world = ready_to_tie()
  world.apply(:look_at(3))
  run(edit world, 2)
  world.apply(:look_at(none))
  press_in_window(edit world, 0.2, 0.5)
  run(edit world, 2)
  expect world.bear.costume.twine.spare == 16_000

  world.apply(:release)
  run(edit world, 3)
  expect world.camera.x.is_near(0, 0.01)
}

test "a new bale or another tool takes the twine out of the player's hand" {
  var world = World()
  world.apply(:choose(:tie))
  press_in_window(edit world, 0.5, 0.55)
  world.apply(:point(vec2(0.52, 0.55)))
  world.step()
  expect world.hand.grasp is :hauling(_)

  world.apply(each(Input.new_bale, Input.choose(:untie), Input.choose(:watch)))
  world.step()
  expect world.hand.grasp is :open
}

test "whatever the player does, every stalk is on the bear or bound for the street" (
  moves: [Move; 12],
) {
  set_time_limit(2m)
  var world = World()
  for move in moves {
    for input in inputs_for(move) { world.apply(input) }
    for _ in 0..4 { world.step() }
  }

  for id, stalk in world.bear.stalks {
    expect stalk.pose.center.is_finite() and stalk.pose.heading.is_finite()
    if world.bear.costume.seats[id] is some(seat) and stalk.arrival == 1 {
      expect not stalk.is_lying
      expect (stalk.pose.center - world.bear.bone(seat.limb).origin).length() < 1.5
    }
  }
}

test "during any drag, the map makes no difference to the bear" (tool: Tool, x: i8, y: i8, at: u8) {
  set_time_limit(2m)
  var world = World()
  for input in inputs_for(:drag(tool, x, y)) { world.apply(input) }

  var distracted = copy world
  distracted.apply(:look_at(F32(at) / 8))
  for _ in 0..20 {
    world.step()
    distracted.step()
  }

  expect distracted.bear.dancer == world.bear.dancer
  expect distracted.bear.costume.twine == world.bear.costume.twine
  expect distracted.bear.costume.seats == world.bear.costume.seats
}

// ## The window

test "the whole bear stays below the page's words, and the drag that spins it is below them too" {
  set_time_limit(5m)
  var world = World()
  (aspect, covered) =
    each((F32(0.5), F32(0.31)), (F32(0.56), F32(0.35)), (F32(1), F32(0.36)), (F32(1.78), F32(0.2)))

  set_aspect(edit world, aspect, covered: covered)
  world.apply(:choose(:dance))
  run(edit world, 2)
  press_in_window(edit world, 0.5, covered + 0.02)
  for step in 0..4 * 60 {
    if step == 120 {
      expect world.bear.dancer.spin > 8
      world.apply(:choose(:heap))
    }

    world.step()
    words = world.camera.from_window(vec2(0, covered)).y
    for id, stalk in world.bear.stalks {
      expect world.bear.costume.seats[id] is none or straw.stroke_of(stalk, 1).from.y > words
    }
  }
}

// The window's size, and the heights of its header and its footer, in pixels.
fn set_window_pixels(edit world: World, size: Vec2, header: F32, footer: F32) {
  set_aspect(edit world, size.x / size.y, covered: header / size.y, covered_below: footer / size.y)
}

// Leads the bear across the street for five seconds. A `side` of 1 is toward the viewer.
fn cross_street(edit world: World, side: F32) {
  world.apply(:choose(:dance))
  if side == 0 { return }

  world.apply(:press)
  for _ in 0..5 * 60 {
    point_in_picture(edit world, street.project(world.bear.waist()) + vec2(0, side * 0.5))
    world.step()
  }

  world.apply(:release)
}

// No twine is under the footer, and no straw that's worn is under the header.
fn expect_in_clear(world: World) {
  top = world.camera.from_window(vec2(0, world.camera.covered)).y
  bottom = world.camera.from_window(vec2(0, 1 - world.camera.covered_below)).y
  for painted in figure.strokes(world.bear) {
    if painted.finish is :twine { expect painted.from.y + painted.radius < bottom }
  }

  for id, stalk in world.bear.stalks {
    expect world.bear.costume.seats[id] is none or straw.stroke_of(stalk, 1).from.y > top
  }
}

// Touches the middle of what shows of a loop's front.
fn untie_where_seen(edit world: World, index: Size) {
  seen = eye.specks(world.bear, index).filter(speck => speck.is_in_front and speck.shown > 0.5)
  expect not seen.is_empty()
  press_in_picture(edit world, :untie, seen[seen.size / 2].at)
  world.apply(:release)
}

// These are the page's own measurements.
test "in each window, wherever the bear stands, all twelve loops are clear and can be untied" {
  set_time_limit(10m)
  var world = World()
  (size, header, footer) = each<(Vec2, F32, F32)>(
    (vec2(700, 340), 44, 106),
    (vec2(480, 320), 65, 106),
    (vec2(568, 320), 71, 106),
    (vec2(667, 375), 43, 106),
    (vec2(320, 480), 123, 127),
    (vec2(1100, 640), 54, 96),
  )

  set_window_pixels(edit world, size, header, footer)
  cross_street(edit world, each(F32(1), 0, -1))
  world.apply(:choose(:untie))
  run(edit world, 3)
  expect_in_clear(world)

  for index in reverse 0..12 {
    others = loops(world)[..index].list()
    untie_where_seen(edit world, index)
    expect loops(world) == others
    for _ in 0..10 { world.step() }
  }

  expect twine_left(world) == "16.0 m"
}

test "in whatever order the villagers' loops are untied, the loosened straw hides none of the rest" {
  set_time_limit(5m)
  var rng = random.new(each(0..12)), world = World()
  cross_street(edit world, F32(rng.below(3) - 1))
  world.apply(:choose(:untie))
  run(edit world, 3)
  for left in reverse 1..=12 {
    index = rng.below(left)
    number = loops(world)[index].number
    untie_where_seen(edit world, index)
    expect loops(world).size == left - 1 and loops(world).all(cord => cord.number != number)
    for _ in 0..20 { world.step() }
  }
}

test "in any window, even the lowest and slackest loop is clear of the hint and the tools" {
  set_time_limit(10m)
  var rng = random.new(each(0..12)), world = World()
  (least_width, least_height) = if rng.below(2) == 0 { (480, 320) } else { (320, 480) }
  size = vec2(F32(least_width + rng.below(400)), F32(least_height + rng.below(200)))
  set_window_pixels(edit world, size, F32(rng.between(40, 150)), F32(rng.between(90, 130)))

  // A loop round an overfull ankle hangs down to the snow once its straw has gone.
  heap_directly(edit world, :left_shin, 440, 280)
  tie_directly(edit world, :left_shin, rng.between(300, 440))
  press_in_window(edit world, 0.5, 0)
  run(edit world, rng.below(4))
  cross_street(edit world, F32(rng.float()) * 1.5 - 0.5)
  world.apply(:choose([Tool.heap, :tie, :untie][rng.below(3)]))
  run(edit world, 3)
  expect_in_clear(world)
}

test "the room that the tools need makes no difference to a dance, even one that's begun at once" {
  var world = World()
  set_window_pixels(edit world, vec2(700, 340), 44, 0)
  var cramped = copy world
  set_window_pixels(edit cramped, vec2(700, 340), 44, 106)
  for tool in [Tool.untie, :dance] {
    for input in [Input.choose(tool), :point(vec2(0.65, 0.5)), :press] {
      world.apply(input)
      cramped.apply(input)
    }

    run(edit world, 1)
    run(edit cramped, 1)
  }

  expect cramped.bear.dancer == world.bear.dancer and world.bear.dancer.at.x > 0.3
}

// ## Straw over a loop

fn warns_of_loose_straw(edit world: World) -> Bool {
  world.apply(:choose(:dance))
  Report(world).hint == "Nothing is tied on, so the first stamps will shake it all off."
}

// The bare trunk was tied, and then about a thousand straws were heaped on it.
fn heaped_over_loop() -> World {
  var world = new_bale_on_desktop()
  drag_between_pixels(edit world, :tie, vec2(500, 320), vec2(665, 320))
  expect twine_left(world) == "15.3 m"
  hold_at_pixel(edit world, :heap, vec2(550, 320))
  expect world.bear.costume.worn == 1037
  world
}

test "straw that's heaped over a loop is seen to lie over it, and it can be untied where it shows" {
  var world = heaped_over_loop()
  expect eye.band(world.bear, 0).is_buried()

  speck = eye.specks(world.bear, 0).max_by(it => it.shown) else panic("a loop has pixels")
  press_in_picture(edit world, :untie, speck.at)
  expect twine_left(world) == "16.0 m"
}

test "Dance warns that nothing is tied on, though there's a loop under the straw" {
  var world = heaped_over_loop()
  expect warns_of_loose_straw(edit world)
}

test "a belt is an unbroken band until more is heaped, and so is a second loop round it all" {
  var world = new_bale_on_desktop()
  hold_at_pixel(edit world, :heap, vec2(550, 320), steps: 30)
  drag_between_pixels(edit world, :tie, vec2(460, 320), vec2(680, 320))
  expect world.bear.costume.worn == 527 and eye.band(world.bear, 0).is_unbroken()

  hold_at_pixel(edit world, :heap, vec2(550, 320), steps: 39)
  expect world.bear.costume.worn == 1207 and eye.band(world.bear, 0).is_buried()
  expect not warns_of_loose_straw(edit world)

  drag_between_pixels(edit world, :tie, vec2(440, 320), vec2(700, 320))
  expect eye.band(world.bear, 1).is_unbroken() and eye.band(world.bear, 0).is_buried()
}

// ## Hidden loops

// A thigh has a loop, which the trunk's straw hides, and the trunk has a belt just above that.
fn belted_over_thigh() -> World {
  var world = new_bale_on_desktop()
  hold_at_pixel(edit world, :heap, vec2(518, 385))
  drag_between_pixels(edit world, :tie, vec2(450, 355), vec2(620, 355))
  hold_at_pixel(edit world, :heap, vec2(550, 320))
  drag_between_pixels(edit world, :tie, vec2(440, 340), vec2(680, 340))
  expect loops(world).map(cord => cord.limb) == [:right_thigh, :trunk]
  expect twine_left(world) == "13.5 m" and eye.band(world.bear, 0).shown == 0
  world
}

test "a touch below a belt unties it, and not the thigh's loop that's hidden there" {
  var world = belted_over_thigh()
  hidden = loops(world)[0]
  hold_at_pixel(edit world, :untie, vec2(520, 354))
  expect twine_left(world) == "15.3 m"
  hold_at_pixel(edit world, :untie, vec2(520, 358))
  expect loops(world) == [hidden]
}

test "a hard pull from over a hidden loop leaves it just as it was" {
  var world = belted_over_thigh()
  hidden = loops(world)[0]
  drag_between_pixels(edit world, :tie, vec2(520, 359), vec2(720, 359))
  expect loops(world)[0] == hidden
}

// ## A drag after a look

test "just after a look along the map, dancing on the spot still finishes the door's figure" {
  set_time_limit(5m)
  var world = World()
  set_aspect(edit world, desktop.x / desktop.y)
  stroll_to(edit world, 5.4)
  press_in_window(edit world, 0.5, 200 / desktop.y)
  while Report(world).doorstep != "5 of 8 stamps" { world.step() }
  world.apply(:release)
  run(edit world, 2)

  world.apply(:look_at(street.length))
  run(edit world, 2)
  world.apply(:look_at(none))
  for _ in 0..each(0, 30, 60) { world.step() }
  hold_at_pixel(edit world, :dance, vec2(550, 200), steps: 180)
  expect world.bear.dancer.at.x.is_near(5.4, 0.05) and Report(world).doorstep == "Paid 36p"
}

type Moments = Int where 0 <= it <= 40

// The pointer may still be on the map when the drag begins, as a second finger can be.
test "whenever and wherever the player has looked, the same drag is the same dance" (
  place: u8,
  looking: Moments,
  waiting: Moments?,
  x: u8,
  y: u8,
) {
  set_time_limit(5m)
  var world = World()
  world.apply(:choose(:dance))

  var distracted = copy world
  distracted.apply(:look_at(F32(place) / 8))
  for step in 0..looking + (waiting else 0) + 20 {
    if step == looking and waiting is not none { distracted.apply(:look_at(none)) }
    if step == looking + (waiting else 0) {
      press_in_window(edit world, F32(x) / 255, F32(y) / 255)
      press_in_window(edit distracted, F32(x) / 255, F32(y) / 255)
    }

    world.step()
    distracted.step()
  }

  expect distracted.bear.dancer == world.bear.dancer
}

test "while the villagers look back along the trail, a drag above the bear dances it on the spot" {
  set_time_limit(5m)
  var world = World()
  _ = watch_to_bonfire(edit world)
  run(edit world, 10)
  x = world.bear.dancer.at.x
  expect not world.camera.can_see(x)

  press_in_window(edit world, 0.5, 0.3)
  run(edit world, 3)
  expect world.bear.dancer.at.x.is_near(x, 0.01) and world.bear.dancer.vigor > 0.5
}
