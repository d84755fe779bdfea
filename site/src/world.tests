// The helpers that the tests in world_tests/ share. One that only suits a single subject is at the
// top of that subject's file.
import shading { vec2 }
import ./report { Report }
import ./rules/body { Along, Limb }

// ## Pressing, by three kinds of place

// A place in the window runs from (0, 0) to (1, 1).
pub fn press_in_window(edit world: World, x: F32, y: F32) {
  world.apply(:point(vec2(x, y)))
  world.apply(:press)
}

// A place in the picture is in meters, and stays put as the camera moves.
pub fn point_in_picture(edit world: World, place: Vec2) {
  view = world.camera().view()
  world.apply(:point((place - view.top_left) / view.size))
}

pub fn press_in_picture(edit world: World, tool: Tool, place: Vec2) {
  world.apply(:choose(tool))
  point_in_picture(edit world, place)
  world.apply(:press)
}

// A pixel is a place in a window of this size.
pub const desktop: Vec2 = vec2(1100, 640)

pub fn on_desktop() -> World {
  var world = World()
  world.set_window(Window { aspect: desktop.x / desktop.y })
  world
}

pub fn new_bale_on_desktop() -> World {
  var world = on_desktop()
  world.apply(:new_bale)
  run(edit world, 3)
  world
}

// Presses at one pixel, holds at another, lets go, and waits for a second.
pub fn drag_between_pixels(edit world: World, tool: Tool, from: Vec2, to: Vec2, steps: Int = 60) {
  for input in [Input.choose(tool), :point(from / desktop), :press, :point(to / desktop)] {
    world.apply(input)
  }

  for _ in 0..steps { world.step() }
  world.apply(:release)
  run(edit world, 1)
}

pub fn hold_at_pixel(edit world: World, tool: Tool, pixel: Vec2, steps: Int = 60) {
  drag_between_pixels(edit world, tool, pixel, pixel, steps: steps)
}

// ## Waiting and watching

pub fn run(edit world: World, seconds: Int) {
  for _ in 0..seconds * 60 { world.step() }
}

// The villagers have been dressing it for this long, and the player has just chosen a tool.
pub fn interrupted(steps: Int, tool: Tool) -> World {
  var world = World()
  world.apply(:new_bale)
  world.apply(:choose(:watch))
  for _ in 0..steps { world.step() }
  world.apply(:choose(tool))
  world
}

// Hands the bear to the villagers, and waits until they set off.
pub fn hand_over(edit world: World) {
  world.apply(:choose(:watch))
  for _ in 0..20 * 60 {
    if world.show.act is :dancing { return }
    expect world.bear.dancer.at.x == 0 and world.parade.score.counted() == 0
    world.step()
  }

  panic("they should have set off")
}

// Lets the villagers dance the bear to the bonfire. Returns how far they ever took it back.
pub fn watch_to_bonfire(edit world: World) -> F32 {
  world.apply(:choose(:watch))
  var farthest = world.bear.dancer.at.x, setback: F32 = 0
  for _ in 0..70 * 60 {
    if world.parade.verdict is not none { return setback }
    world.step()
    farthest = max(farthest, world.bear.dancer.at.x)
    setback = max(setback, farthest - world.bear.dancer.at.x)
  }

  panic("the bear should have arrived")
}

// ## Dressing

// Holds the heaping tool over the trunk.
pub fn heap_by_hand(edit world: World, steps: Int) {
  press_in_picture(edit world, :heap, street.project(world.bear.waist()))
  for _ in 0..steps { world.step() }
  world.apply(:release)
}

// ## Leading

// Where to hold the pointer, across the window.
pub const walking: F32 = 0.68
pub const spinning: F32 = 0.9

pub fn lead_to(edit world: World, x: F32, pointer: F32) {
  world.apply(:choose(:dance))
  press_in_window(edit world, pointer, 0.52)
  for _ in 0..90 * 60 {
    if world.bear.dancer.at.x >= x { break }
    world.step()
  }

  expect world.bear.dancer.at.x >= x
  world.apply(:release)
}

// Leads the bear to the bonfire in about this long, with a steady tug.
pub fn walk_in(edit world: World, seconds: Int) -> Int {
  ahead = vec2(street.length / F32(seconds) / 1.8 * 2.2, 0)
  world.apply(:choose(:dance))
  world.apply(:press)
  for step in 0..(seconds + 3) * 60 {
    if world.parade.verdict is some(verdict) {
      expect step > (seconds - 3) * 60
      return verdict.percent()
    }

    point_in_picture(edit world, street.project(world.bear.waist()) + ahead)
    world.step()
  }

  panic("the bear should have arrived")
}

// Leads the bear gently, either way, and lets it come to rest near a place on the street.
pub fn stroll_to(edit world: World, x: F32) {
  world.apply(:choose(:dance))
  world.apply(:press)
  while (x - world.bear.dancer.at.x).abs() > 0.1 {
    ahead = vec2((x - world.bear.dancer.at.x).sign() * 0.6, 0)
    point_in_picture(edit world, street.project(world.bear.waist()) + ahead)
    world.step()
  }

  world.apply(:release)
  run(edit world, 1)
}

// Leads the bear across the street for five seconds. A `side` of 1 is toward the viewer.
pub fn cross_street(edit world: World, side: F32) {
  world.apply(:choose(:dance))
  if side == 0 { return }

  world.apply(:press)
  for _ in 0..5 * 60 {
    point_in_picture(edit world, street.project(world.bear.waist()) + vec2(0, side * 0.5))
    world.step()
  }

  world.apply(:release)
}

// A hard tug toward the houses spins the bear where it is.
pub fn spin_until_bare(edit world: World) {
  world.apply(:choose(:dance))
  press_in_window(edit world, 0.5, 0)
  run(edit world, 3)
  world.apply(:release)
  run(edit world, 3)
  expect world.bear.costume.worn == 0
}

// Holds the pointer above the bear, at the height for a move, until the report is as wanted.
pub fn dance_until(edit world: World, move: door.Move, is_done: fn(Report) -> Bool) {
  world.apply(:choose(:dance))
  press_in_window(edit world, 0.5, if move is :stamp { 0.3 } else { 0.15 })
  for _ in 0..10 * 60 {
    if is_done(Report(world)) { return world.apply(:release) }
    world.step()
  }

  panic("that's long enough for any figure")
}

pub fn dance_at(edit world: World, door: Door) {
  stroll_to(edit world, door.x)
  dance_until(edit world, door.move, report => report.gifts[Int(door)] is not none)
}

// ## Any input

// Most moves are close to the bear, so that they do something.
pub type Move = near(i8, i8) | far(i8, i8) | drag(Tool, i8, i8) | press | release | new_bale

pub fn inputs_for(move: Move) -> List<Input> {
  match move {
    :near(x, y) => [:point(vec2(F32(x) / 1500, F32(y) / 500) + 0.5)]
    :far(x, y) => [:point(vec2(F32(x), F32(y)) / 40)]
    :drag(tool, x, y) =>
      [Input.choose(tool)] + inputs_for(:near(x, y)) + [:press] + inputs_for(:near(~x, y))
    :press => [:press]
    :release => [:release]
    :new_bale => [:new_bale]
  }
}

// ## Changing the bear without the hand

pub fn heap_directly(edit world: World, limb: Limb, at: Along, straws: Int) {
  for _ in 0..straws { expect world.bear.heap(limb, at) }
}

pub fn tie_directly(edit world: World, limb: Limb, at: Along) { expect world.bear.tie(limb, at) }

pub fn tighten_directly(edit world: World, index: Size, tightness: F32) {
  while world.bear.tighten(index, tightness) is :pulling {}
}

pub fn untie_directly(edit world: World, index: Size) { world.bear.untie(index) }

pub fn belt_directly(edit world: World) {
  index = world.bear.costume.twine.loops.size
  tie_directly(edit world, :trunk, 330)
  tighten_directly(edit world, index, 0.95)
}

// ## Reading

pub fn loops(world: World) -> List<Loop> { world.bear.costume.twine.loops }

pub fn spare(world: World) -> Int { world.bear.costume.twine.spare }

pub fn twine_left(world: World) -> Text { "{(F64(spare(world)) / 1000.0).to_fixed(1)} m" }

pub fn bale_number(world: World) -> u32 { world.bales_opened }
