import random
import ./motion/bone { meters }
import ./report { Report }
import ./rules/body { Along, Limb }
import ./scene/eye
import ./scene/figure
import ./scene/straw

fn World.run(edit self, seconds: Int) {
  for _ in 0..seconds * 60 { @step() }
}

// A place in the picture is in meters, and stays put as the camera moves.
fn World.point_in_picture(edit self, place: Vec2) {
  view = @camera.view()
  @apply(:point((place - view.top_left) / view.size))
}

// A place in the window runs from (0, 0) to (1, 1).
fn World.press_in_window(edit self, x: F32, y: F32) {
  @apply(:point(vec2(x, y)))
  @apply(:press)
}

test "a touch takes the bear over, and it follows the pointer until it's let go" {
  var world = World()
  world.press_in_window(0.7, 0.55)
  world.run(3)
  expect world.tool == :dance and world.bear.dancer.at.x > 2

  world.apply(:release)
  world.run(3)
  expect world.bear.dancer.vigor < 0.01
  expect world.camera.x.is_near(world.bear.dancer.at.x, 0.01)
}

test "left alone, the villagers parade a bear, look back along its trail, and dress another" {
  set_time_limit(3m)
  var world = World()
  world.run(53)
  verdict = world.parade.verdict else panic("the bear should have arrived")
  expect verdict.counted == 3720 and 5 < verdict.percent() < 20

  world.run(12)
  expect world.camera.x < 10 and world.bear.dancer.at.x > street.length

  world.run(16)
  expect world.show.act is :dancing and world.parade.verdict is none
  expect world.bear.costume.worn > 3400
}

// Holds the heaping tool over the trunk.
fn World.heap_by_hand(edit self, steps: Int) {
  @press_in_picture(:heap, street.project(@bear.waist()))
  for _ in 0..steps { @step() }
  @apply(:release)
}

// Where to hold the pointer, across the window.
const walking: F32 = 0.68
const spinning: F32 = 0.9

fn World.lead_to(edit self, x: F32, pointer: F32) {
  @apply(:choose(:dance))
  @press_in_window(pointer, 0.52)
  for _ in 0..90 * 60 {
    if @bear.dancer.at.x >= x { break }
    @step()
  }

  expect @bear.dancer.at.x >= x
  @apply(:release)
}

fn World.belt(edit self) {
  index = @bear.costume.twine.loops.size
  expect @bear.tie(:trunk, 330)
  while @bear.tighten(index, 0.95) is :pulling {}
}

test "a bear that's heaped by hand is scored out of all that was put on it" {
  set_time_limit(3m)

  // The villagers' larger bear comes first, and mustn't count toward the next one's score.
  var world = World()
  world.step()
  world.apply(:new_bale)
  world.heap_by_hand(39)
  expect world.bear.costume.worn == 40 * 17
  world.belt()

  world.lead_to(street.length, spinning)
  verdict = world.parade.verdict else panic("the bear should have arrived")
  expect (verdict.kept, verdict.counted) == (world.bear.costume.worn, 680)
  expect 0 < verdict.kept < 680

  world.apply(:new_bale)
  expect world.parade.verdict is none
}

test "straw that slid off a full limb before the dance doesn't count against the score" {
  set_time_limit(3m)
  var world = World()
  world.apply(:new_bale)
  world.heap_by_hand(240)
  heaped = world.bear.costume.worn
  world.run(2)
  world.belt()
  at_setting_off = world.bear.costume.worn
  expect at_setting_off < heaped - 400

  world.lead_to(street.length, walking)
  expect world.parade.verdict?.counted == at_setting_off
}

test "a bear that's mended on the way is scored out of every straw that it was led in" {
  set_time_limit(3m)
  var world = World()
  world.apply(:new_bale)
  world.heap_by_hand(9)
  world.lead_to(1.5, spinning)
  world.run(2)
  expect world.bear.costume.worn == 0

  // That's 170 straws at first, and 510 now. Heaping goes on from the last straw that was picked
  // up, so one of them is from the first lot.
  world.heap_by_hand(29)
  world.belt()
  world.lead_to(street.length, walking)
  verdict = world.parade.verdict else panic("the bear should have arrived")
  expect verdict.counted == 170 + 509
  expect 170 < verdict.kept == world.bear.costume.seats[170..].count(place => place is not none)
}

// A hard tug toward the houses spins the bear where it is.
fn World.spin_until_bare(edit self) {
  @apply(:choose(:dance))
  @press_in_window(0.5, 0)
  @run(3)
  @apply(:release)
  @run(3)
  expect @bear.costume.worn == 0
}

test "a bear that lost everything scores nothing, though it's heaped again" {
  set_time_limit(3m)
  var world = World()
  world.apply(:new_bale)
  world.heap_by_hand(60)
  world.belt()
  world.lead_to(30, walking)
  world.bear.untie(0)
  world.spin_until_bare()

  world.heap_by_hand(20)
  world.belt()
  world.lead_to(street.length, walking)
  verdict = world.parade.verdict else panic("the bear should have arrived")
  expect (verdict.percent(), verdict.kept, verdict.counted) == (0, 0, 1037)
  expect Report(world).worn > 0
}

// An onlooker's own record of the straws that the bear was led in, and of those that then fell.
data Onlooker { counted: Set<Int> = Set(), fallen: Set<Int> = Set() }

fn Onlooker.watch(edit self, edit world: World, steps: Int, is_led: Bool) {
  for _ in 0..steps {
    if world.parade.verdict is not none { return }
    for id, place in world.bear.costume.seats {
      if is_led and place is not none { @counted.add(id) }
    }

    world.step()
    for id in @counted {
      if world.bear.costume.seats[id] is none { @fallen.add(id) }
    }
  }
}

type Turn = heap | belt | untie | stand | walk | spin | hand_over

fn Onlooker.watch_turn(edit self, edit world: World, turn: Turn, steps: Int) {
  match turn {
    :heap => {
      world.apply(:choose(:heap))
      world.press_in_window(0.5, 0.5)
    }
    :belt => if world.bear.costume.twine.spare > 5000 { world.belt() }
    :untie => if not world.bear.costume.twine.loops.is_empty() { world.bear.untie(0) }
    :stand => world.apply(:choose(:tie))
    :walk | :spin => {
      world.apply(:choose(:dance))
      if turn is :walk {
        world.press_in_window(walking, 0.52)
      } else {
        world.press_in_window(0.5, 0)
      }
    }
    :hand_over => world.apply(:choose(:watch))
  }

  @watch(edit world, steps, is_led: turn is :walk | :spin | :hand_over)
  world.apply(:choose(:tie))
}

test "however a bear is danced and mended, it's scored on the straws that never fell" {
  set_time_limit(5m)
  var rng = random.new(each(0..12)), world = World(), onlooker = Onlooker {}
  world.apply(:new_bale)
  world.heap_by_hand(rng.between(1, 200))

  // It's handled at the start, where there's fresh straw, and again near the bonfire.
  for stop in [F32(28), street.length] {
    for _ in 0..8 {
      onlooker.watch_turn(edit world, Turn.all[rng.below(Turn.all.size)], rng.between(1, 90))
    }

    onlooker.watch_turn(edit world, :heap, 30)
    onlooker.watch_turn(edit world, :belt, 0)
    while world.bear.dancer.at.x < stop { onlooker.watch_turn(edit world, :walk, 30) }
  }

  verdict = world.parade.verdict else panic("the bear should have arrived")
  expect verdict.counted == onlooker.counted.size
  expect verdict.kept == onlooker.counted.size - onlooker.fallen.size
}

// Leads the bear to the bonfire in about this long, with a steady tug.
fn World.walk_in(edit self, seconds: Int) -> Int {
  ahead = vec2(street.length / F32(seconds) / 1.8 * 2.2, 0)
  @apply(:choose(:dance))
  @apply(:press)
  for step in 0..(seconds + 3) * 60 {
    if @parade.verdict is some(verdict) {
      expect step > (seconds - 3) * 60
      return verdict.percent()
    }

    @point_in_picture(street.project(@bear.waist()) + ahead)
    @step()
  }

  panic("the bear should have arrived")
}

test "a heaped trunk with no twine doesn't survive a two-minute walk" {
  set_time_limit(5m)
  var world = World()
  world.apply(:new_bale)
  world.heap_by_hand(60)
  expect world.bear.costume.worn == 1037
  expect world.walk_in(120) < 33
}

test "with its loops untied, the villagers' bear scores under a third at any pace" {
  set_time_limit(5m)
  var world = World()
  for _ in 0..12 { world.bear.untie(0) }
  expect world.walk_in(each(60, 120, 240)) < 33
}

test "well tied, it mostly survives a slow walk, but wins hardly anyone" {
  set_time_limit(5m)
  var world = World()
  expect world.walk_in(each(90, 240)) >= 75 and world.crowd.following <= 2
}

test "it keeps about 84% in a brisk walk" {
  set_time_limit(5m)
  var world = World()
  expect (world.walk_in(35) - 84).abs() <= 5
}

test "one tight belt keeps most of a heaped trunk through a four-minute walk" {
  set_time_limit(5m)
  var world = World()
  world.apply(:new_bale)
  world.heap_by_hand(60)
  world.belt()
  expect world.walk_in(240) > 50
}

test "the hint only warns of loose straw while there's some to lose" {
  var world = World()
  world.apply(:new_bale)
  world.apply(:choose(:dance))
  expect Report(world).hint.starts_with("Drag to lead the bear")

  world.heap_by_hand(9)
  world.apply(:choose(:dance))
  expect Report(world).hint == "Nothing is tied on, so the first stamps will shake it all off."
}

test "asked to take over a bare figure, the villagers dress it" {
  var world = World()
  world.apply(:new_bale)
  world.apply(:choose(:watch))
  world.run(1)
  expect world.bear.costume.worn > 500
}

test "a touch while the villagers are dressing a bear takes over the heaping" {
  var world = World()
  world.apply(:new_bale)
  world.apply(:choose(:watch))
  world.run(1)
  worn = world.bear.costume.worn
  expect Report(world).hint == "The villagers are dressing a new bear."

  // Choosing to watch again changes nothing.
  world.apply(:choose(:watch))
  expect world.show.act is :dressing(_)

  world.press_in_window(0.9, 0.1)
  world.run(1)
  expect world.tool == :heap and world.bear.costume.worn == worn
}

// The villagers have been dressing it for this long, and the player has just chosen a tool.
fn interrupted(steps: Int, tool: Tool) -> World {
  var world = World()
  world.apply(:new_bale)
  world.apply(:choose(:watch))
  for _ in 0..steps { world.step() }
  world.apply(:choose(tool))
  world
}

// Hands the bear to the villagers, and waits until they set off.
fn World.hand_over(edit self) {
  @apply(:choose(:watch))
  for _ in 0..20 * 60 {
    if @show.act is :dancing { return }
    expect @bear.dancer.at.x == 0 and @parade.score.counted() == 0
    @step()
  }

  panic("they should have set off")
}

test "the villagers finish dressing a bear that the player didn't touch" {
  var world = interrupted(120, :heap)
  world.hand_over()
  expect (world.bear.costume.worn, world.bear.costume.twine.loops.size) == (3720, 12)
  expect world.parade.score.counted() == 3720
}

type DressingSteps = Int where 0 <= it <= 500

test "wherever they're interrupted, they finish just if the player left the bear alone" (
  steps: DressingSteps,
  tool: Tool,
  drag: (i8, i8)?,
) {
  set_time_limit(5m)
  var world = interrupted(steps, tool)
  before = copy world.bear.costume
  if drag is some((x, y)) {
    for input in inputs_for(:drag(tool, x, y)) { world.apply(input) }
  }

  is_led = world.hand.grasp is :leading
  if tool is not :watch { world.step() }
  world.apply(:release)
  handed = copy world.bear.costume
  is_left_alone = not is_led and handed.seats == before.seats and handed.twine == before.twine

  world.hand_over()
  costume = world.bear.costume
  if is_left_alone {
    expect (costume.worn, costume.twine.loops.size) == (3720, 12)
  } else {
    expect costume.seats == handed.seats and costume.twine == handed.twine
  }
}

test "they dance it as it is if the player heaped, tied, pulled, untied or led it" {
  // By now they've heaped all of the straw, and are pulling on the belt.
  var world = interrupted(325, :heap)
  expect world.loops().size == 1
  (knot, waist) = (eye.front_of(world.bear, 0), street.project(world.bear.waist()))
  (tool, from, to) = each(
    (Tool.heap, waist, waist),
    (Tool.tie, waist - vec2(1, 0.3), waist + vec2(0.3, -0.3)),
    (Tool.tie, knot, knot + vec2(0.5, 0)),
    (Tool.untie, knot, knot),
    (Tool.dance, waist, waist + vec2(0.3, 0)),
  )

  world.press_in_picture(tool, from)
  world.point_in_picture(to)
  world.step()
  world.apply(:choose(:watch))
  expect world.show.act is :dancing

  // Of those, only leading it leaves no work that a new bale has to ask about.
  world.apply(:want_bale)
  expect world.take_question() == (tool is not :dance)
}

test "handed a bear that the player dressed, the villagers dance it as it is" {
  var world = World()
  world.apply(:new_bale)
  world.heap_by_hand(9)
  world.belt()
  world.apply(:choose(:watch))
  world.run(2)
  expect world.bear.dancer.at.x > 1
  expect 0 < world.bear.costume.worn <= 170 and world.bear.costume.twine.loops.size == 1
}

test "handed a bear that has lost all of its straw, the villagers keep its trail" {
  var world = World()
  world.apply(:new_bale)
  world.heap_by_hand(9)
  world.lead_to(3, spinning)
  world.run(2)
  before = Report(world)
  expect before.worn == 0 and before.trail.sum() > 100

  world.apply(:choose(:watch))
  world.run(1)
  expect Report(world).trail == before.trail and Report(world).progress > before.progress
}

test "the villagers keep a bear that the player dressed, with its trail, score and lanterns" {
  set_time_limit(5m)
  var world = World()
  world.apply(:new_bale)
  world.heap_by_hand(120)
  world.belt()
  world.apply(:choose(:watch))
  world.run(61)
  arrived = Report(world)
  expect arrived.verdict is not none and arrived.lanterns > 0 and arrived.trail.sum() > 0
  expect world.camera.x < 25 and arrived.hint == "The trail shows where the costume gave way."

  world.run(75)
  expect Report(world) == Report { ..arrived, hint: "Take a new bale to start another bear." }
  expect world.camera.x.is_near(world.bear.dancer.at.x, 0.01) and world.darkness == 0

  world.apply(:want_bale)
  expect not world.take_question()
  world.hand_over()
  expect world.bear.costume.worn == 3720
}

test "whatever made a bear the player's, the villagers never replace it" {
  set_time_limit(5m)
  var world = World()
  (is_bare, seconds, tool) = each(
    (true, 1, Tool.dance),
    (true, 1, Tool.tie),
    (false, 0, Tool.heap),
    (false, 0, Tool.untie),
    (false, 5, Tool.dance),
    (false, 66, Tool.dance),
  )

  if is_bare { world.apply(:new_bale) }
  world.run(seconds)

  // That's on the villagers' belt, if there is one.
  start = street.project(world.bear.bone(:trunk).along(0.45)) + vec2(0.1, 0.1)
  world.press_in_picture(tool, start)
  world.point_in_picture(start - vec2(0.3, 0))
  world.step()

  bale_number = world.bales_opened
  world.apply(:choose(:watch))
  world.run(76)
  expect world.bales_opened == bale_number and world.parade.verdict is not none
  expect world.camera.can_see(world.bear.dancer.at.x)
}

test "a new bale brings back all of the straw and twine, and a fresh crowd" {
  var world = World()
  world.run(7)
  expect Report(world).lanterns == world.crowd.following > 0

  world.apply(:new_bale)
  report = Report(world)
  expect (report.worn, report.on_street, report.spare_twine) == (0, 4000, 16_000)
  expect (report.lanterns, report.trail.sum(), report.progress) == (0, 0, 0)
}

test "the villagers tie each bear differently" {
  var world = World(), shows = List<Show>()
  for _ in 0..2 {
    world.apply(:new_bale)
    shows.push(world.show)
  }

  expect shows[0] != shows[1]
}

test "heaping far from any straw is reported, once" {
  var world = World()
  world.apply(:new_bale)
  world.lead_to(4, walking)
  world.heap_by_hand(10)
  expect world.take_mishaps() == [:no_straw]
  expect world.take_mishaps().is_empty()
}

test "the bear can be made to spin in a phone's narrow window" {
  var world = World()
  world.camera.aspect = 0.45
  world.press_in_window(0.98, 0.6)
  world.run(3)
  expect world.bear.dancer.spin > 8
}

test "the camera goes where the map is pointed at, and then back to the bear" {
  var world = World()
  world.apply(:new_bale)
  world.apply(:look_at(20))
  world.run(3)
  expect world.camera.x.is_near(20, 0.1)
  world.apply(:look_at(none))
  world.run(3)
  expect world.camera.x.is_near(0, 0.1)
}

// A padded trunk, with the tying tool, once the camera has come to rest.
fn ready_to_tie() -> World {
  var world = World()
  world.apply(:new_bale)
  world.heap_by_hand(29)
  world.apply(:choose(:tie))
  world.run(1)
  world
}

test "a touch on the map doesn't snap the twine that's in hand" {
  var world = ready_to_tie()
  world.press_in_window(0.4, 0.5)
  world.apply(:point(vec2(0.6, 0.5)))
  world.run(1)
  before = world.bear.costume.twine
  expect before.loops.size == 1

  world.apply(:look_at(16))
  world.run(1)
  expect world.bear.costume.twine == before
}

test "a pointer that's held still ties nothing while the camera comes back from the map" {
  var world = ready_to_tie()
  world.apply(:look_at(3))
  world.run(2)
  world.apply(:look_at(none))
  world.press_in_window(0.2, 0.5)
  world.run(2)
  expect world.bear.costume.twine.spare == 16_000

  world.apply(:release)
  world.run(3)
  expect world.camera.x.is_near(0, 0.01)
}

test "a new bale or another tool takes the twine out of the player's hand" {
  var world = World()
  world.apply(:choose(:tie))
  world.press_in_window(0.5, 0.55)
  world.apply(:point(vec2(0.52, 0.55)))
  world.step()
  expect world.hand.grasp is :hauling(_)

  world.apply(each(Input.new_bale, Input.choose(:untie), Input.choose(:watch)))
  world.step()
  expect world.hand.grasp is :open
}

// Most moves are close to the bear, so that they do something.
type Move = near(i8, i8) | far(i8, i8) | drag(Tool, i8, i8) | press | release | new_bale

fn inputs_for(move: Move) -> List<Input> {
  match move {
    :near(x, y) => [:point(vec2(F32(x) / 1500, F32(y) / 500) + 0.5)]
    :far(x, y) => [:point(vec2(F32(x), F32(y)) / 40)]
    :drag(tool, x, y) =>
      [Input.choose(tool)] + inputs_for(:near(x, y)) + [:press] + inputs_for(:near(~x, y))
    :press => [:press]
    :release => [:release]
    :new_bale => [:new_bale]
  }
}

test "whatever the player does, every stalk is on the bear or bound for the street" (
  moves: [Move; 12],
) {
  set_time_limit(2m)
  var world = World()
  for move in moves {
    for input in inputs_for(move) { world.apply(input) }
    for _ in 0..4 { world.step() }
  }

  for id, stalk in world.bear.stalks {
    expect stalk.pose.center.is_finite() and stalk.pose.heading.is_finite()
    if world.bear.costume.seats[id] is some(seat) and stalk.arrival == 1 {
      expect not stalk.is_lying
      expect (stalk.pose.center - world.bear.bone(seat.limb).origin).length() < 1.5
    }
  }
}

test "during any drag, the map makes no difference to the bear" (tool: Tool, x: i8, y: i8, at: u8) {
  set_time_limit(2m)
  var world = World()
  for input in inputs_for(:drag(tool, x, y)) { world.apply(input) }

  var distracted = copy world
  distracted.apply(:look_at(F32(at) / 8))
  for _ in 0..20 {
    world.step()
    distracted.step()
  }

  expect distracted.bear.dancer == world.bear.dancer
  expect distracted.bear.costume.twine == world.bear.costume.twine
  expect distracted.bear.costume.seats == world.bear.costume.seats
}

// ## The doors

// Leads the bear gently, either way, and lets it come to rest near a place on the street.
fn World.stroll_to(edit self, x: F32) {
  @apply(:choose(:dance))
  @apply(:press)
  while (x - @bear.dancer.at.x).abs() > 0.1 {
    @point_in_picture(street.project(@bear.waist()) + vec2((x - @bear.dancer.at.x).sign() * 0.6, 0))
    @step()
  }

  @apply(:release)
  @run(1)
}

// Holds the pointer above the bear, at the height for a move, until the report is as wanted.
fn World.dance_until(edit self, move: door.Move, is_done: fn(Report) -> Bool) {
  @apply(:choose(:dance))
  @press_in_window(0.5, if move is :stamp { 0.3 } else { 0.15 })
  for _ in 0..10 * 60 {
    if is_done(Report(self)) { return @apply(:release) }
    @step()
  }

  panic("that's long enough for any figure")
}

fn World.dance_at(edit self, door: Door) {
  @stroll_to(door.x)
  @dance_until(door.move, report => report.gifts[Int(door)] is not none)
}

fn World.firm_stamps(self) -> Int { @parade.footprints.count(stamp => stamp.strength >= 0.5) }

test "the first door counts firm stamps, pays at the eighth, and never again" {
  set_time_limit(5m)
  var world = World()
  expect Report(world).doorstep is none

  // The soft stamps of coming up to it add nothing.
  world.stroll_to(5)
  expect Report(world).doorstep == "0 of 8 stamps"
  expect Report(world).hint == "Drag up toward the houses, and hold, to stamp on the spot."

  world.dance_until(:stamp, report => report.doorstep == "7 of 8 stamps")
  expect world.firm_stamps() == 7 and Report(world).purse == 0
  world.dance_until(:stamp, report => report.purse > 0)
  pence = world.bear.costume.worn / 100
  expect world.firm_stamps() == 8 and Report(world).purse == pence
  expect Report(world).doorstep == "Paid {pence}p"

  for x in [F32(5), 6.5, 5] {
    world.stroll_to(x)
    world.press_in_window(0.5, 0.3)
    world.run(5)
  }

  expect Report(world).purse == pence
}

test "a figure outlasts a pause and a change of tools, but not leaving the doorstep" {
  set_time_limit(5m)
  var world = World()
  world.stroll_to(11)
  expect Report(world).hint == "Drag far up toward the houses, and hold, to spin on the spot."

  // Without the hat's two loops, the first spin leaves plenty of straw to mend with.
  for _ in 0..2 { world.bear.untie(2) }
  world.dance_until(:spin, report => report.doorstep == "1 of 3 spins")
  world.run(2)
  stayed = world.bear.costume.seats.map(place => place is not none)
  world.heap_by_hand(12)
  world.belt()
  mended = world.bear.costume.worn
  expect mended > stayed.count(it => it) + 200 and Report(world).doorstep == "1 of 3 spins"

  has_left = each(false, true)
  if has_left {
    world.stroll_to(each(F32(9.7), 12.3))
    expect Report(world).doorstep is none
    world.stroll_to(11)
    expect Report(world).doorstep == "0 of 3 spins"
  }

  world.dance_until(:spin, report => report.purse > 0)
  seats = world.bear.costume.seats
  throughout = List.filled_by(4000, id => stayed[id] and seats[id] is not none).count(it => it)
  expect world.bear.costume.worn > throughout + 100
  expect Report(world).purse == (if has_left { world.bear.costume.worn } else { throughout }) / 100
}

test "a skipped door can be gone back to, until the bonfire closes the purse" {
  set_time_limit(5m)
  var world = World()
  for door in [Door.second, :first, :third, :fourth] { world.dance_at(door) }
  from_doors = Report(world).purse
  world.lead_to(street.length, walking)
  arrived = Report(world)
  from_lanterns = arrived.lanterns * (arrived.verdict?.kept else 0) / 1000
  expect from_lanterns > 0 and arrived.purse == from_doors + from_lanterns
  expect arrived.takings
    == "{from_doors}p from 4 doors and {from_lanterns}p from {arrived.lanterns} lanterns."

  world.stroll_to(29)
  world.press_in_window(0.5, 0.15)
  world.run(8)
  later = Report(world)
  expect later.lanterns > arrived.lanterns and later.doorstep is none
  expect (later.purse, later.gifts, later.takings, later.verdict)
    == (arrived.purse, arrived.gifts, arrived.takings, arrived.verdict)

  world.apply(:new_bale)
  expect Report(world).purse == 0 and Report(world).gifts.all(gift => gift is none)
  expect world.parade.purse.is_asking(:first) and Report(world).takings is none
}

test "walked straight to the bonfire, the villagers' bear earns under 10p" {
  set_time_limit(5m)
  var world = World()
  _ = world.walk_in(90)
  expect Report(world).purse < 10
}

test "spun straight there, it finishes no figure" {
  set_time_limit(5m)
  var world = World()
  world.lead_to(street.length, spinning)
  expect world.parade.purse.doors_paid() == 0
}

fn purse_for_all_five(is_tightened: Bool) -> Int {
  var world = World()
  for door in Door.all {
    world.stroll_to(door.x)
    for index in 0..world.bear.costume.twine.loops.size {
      while is_tightened and world.bear.tighten(index, 1) is :pulling {}
    }

    world.dance_at(door)
  }

  world.stroll_to(street.length + 0.2)
  Report(world).purse
}

test "with all five figures danced it earns at least 150p, and more if its loops are pulled tight" {
  set_time_limit(10m)
  expect 150 <= purse_for_all_five(is_tightened: false) < purse_for_all_five(is_tightened: true)
}

test "held just below the tally, the bear makes three spins on the spot in five seconds" {
  set_time_limit(5m)
  var world = World()
  (aspect, below_tally) = each((F32(1100.0 / 640.0), F32(0.11)), (F32(360.0 / 700.0), F32(0.17)))
  world.camera.aspect = aspect

  // It's still coasting, and the camera hasn't caught up with it.
  world.lead_to(10.8, 0.66)
  world.point_in_picture(
    vec2(world.bear.dancer.at.x, world.camera.from_window(vec2(0, below_tally)).y)
  )
  world.apply(:press)
  for step in 0..5 * 60 {
    world.step()
    expect step < 5 or world.bear.dancer.spin > 0
  }

  expect world.parade.purse.gift(:second) is not none and (world.bear.dancer.at.x - 11).abs() < 0.5
}

// Lets the villagers dance the bear to the bonfire. Returns how far they ever took it back.
fn World.watch_to_bonfire(edit self) -> F32 {
  @apply(:choose(:watch))
  var farthest = @bear.dancer.at.x, setback: F32 = 0
  for _ in 0..70 * 60 {
    if @parade.verdict is not none { return setback }
    @step()
    farthest = max(farthest, @bear.dancer.at.x)
    setback = max(setback, farthest - @bear.dancer.at.x)
  }

  panic("the bear should have arrived")
}

test "left alone, the villagers stop and dance all five figures, and set no best" {
  set_time_limit(5m)
  var world = World()
  expect world.watch_to_bonfire() < 0.01
  expect Report(world).gifts.all(gift => (gift else 0) > 0)
  expect world.best == 0 and Report(world).standing() is none
}

test "handed a bare figure at 14 meters, they dance the last three for nothing" {
  set_time_limit(5m)
  var world = World()
  world.apply(:new_bale)
  world.stroll_to(14)
  expect world.watch_to_bonfire() < 0.01
  expect Report(world).gifts == [none, none, 0, 0, 0]
}

test "they finish the player's figure, wherever on the doorstep it was begun" {
  set_time_limit(5m)
  var world = World()
  world.stroll_to(each(F32(10.05), 11, 11.9))
  world.dance_until(:spin, report => report.doorstep == "2 of 3 spins")
  world.apply(:choose(:watch))
  world.run(1)
  expect world.parade.purse.gift(:second) is not none
}

test "handed a bear that's spinning past a door, they stop it in time" {
  set_time_limit(5m)
  var world = World()
  world.lead_to(11.9, spinning)
  expect Report(world).doorstep == "2 of 3 spins"
  expect world.watch_to_bonfire() < 0.01 and world.parade.purse.gift(:second) is not none
}

test "wherever they're handed it, and however it's moving, they dance the doors ahead and arrive" {
  set_time_limit(10m)
  var world = World()
  world.apply(:new_bale)
  world.lead_to(each(F32(3.2), 4.6, 11.2, 16.5, 18.3, 23.4, 28.8, 30.5), spinning)
  world.press_in_window(each(F32(0.1), 0.41, 0.9), each(F32(0.1), 0.9))
  world.run(1)
  (x, before) = (world.bear.dancer.at.x, Report(world).gifts)

  // They never take it back, but it may need a moment to stop.
  expect world.watch_to_bonfire() < 0.15
  for door in Door.all {
    gift = world.parade.purse.gift(door)
    if x < door.x + 0.85 { expect gift == 0 }
    if x > door.x + 1.1 { expect gift == before[Int(door)] }
  }
}

// ## The best

// Dances at the first door in the villagers' bear, and spins it to the bonfire. They have it for
// the stretch that's `lent`, if any.
fn World.parade_lending(edit self, lent: (F32, F32)?) -> Report {
  @apply(:new_bale)
  @hand_over()
  @apply(:choose(:dance))
  if lent is some((from, to)) {
    @stroll_to(from)
    @apply(:choose(:watch))
    while @bear.dancer.at.x < to { @step() }
  }

  @dance_at(:first)
  @lead_to(street.length, spinning)
  Report(self)
}

test "a purse is a new best just if it's more than the one that was saved" {
  set_time_limit(10m)
  var world = World()
  first = world.parade_lending(none)
  expect first.standing() == "A new best!" and first.best == first.purse > 30

  var tied = World(), beaten = World()
  tied.recall_best(first.purse)
  expect tied.parade_lending(none).standing() == "Best {first.purse}p"
  beaten.recall_best(first.purse - 1)
  expect beaten.parade_lending(none) == first
}

test "a new bale keeps the best, and neither a smaller purse nor a smaller saved one lowers it" {
  set_time_limit(10m)
  var world = World()
  best = world.parade_lending(none).best
  world.apply(:new_bale)
  world.recall_best(1)
  world.lead_to(street.length, spinning)
  expect Report(world).purse == 0 and Report(world).standing() == "Best {best}p"
}

test "there's no best until a purse has something in it" {
  set_time_limit(5m)
  var world = World()
  world.apply(:new_bale)
  world.lead_to(street.length, spinning)
  expect Report(world).takings is not none and Report(world).standing() is none
}

test "a parade can't set the best if the villagers ever danced that bear at 4 meters or beyond" {
  set_time_limit(10m)
  var world = World()
  world.recall_best(5)
  (from, to) = each((F32(0), F32(2)), (F32(0), F32(3.95)), (F32(0), F32(4)), (F32(10), F32(12)))
  report = world.parade_lending((from, to))
  expect report.purse > 30 and report.standing() == if to < 4 { "A new best!" } else { "Best 5p" }

  // That isn't held against the next bear.
  if from > 0 {
    expect world.parade_lending(none).standing() == "A new best!"
  }
}

// ## The window

test "the whole bear stays below the page's words, and the drag that spins it is below them too" {
  set_time_limit(5m)
  var world = World()
  (world.camera.aspect, world.camera.covered) =
    each((F32(0.5), F32(0.31)), (F32(0.56), F32(0.35)), (F32(1), F32(0.36)), (F32(1.78), F32(0.2)))

  world.apply(:choose(:dance))
  world.run(2)
  world.press_in_window(0.5, world.camera.covered + 0.02)
  for step in 0..4 * 60 {
    if step == 120 {
      expect world.bear.dancer.spin > 8
      world.apply(:choose(:heap))
    }

    world.step()
    words = world.camera.from_window(vec2(0, world.camera.covered)).y
    for id, stalk in world.bear.stalks {
      expect world.bear.costume.seats[id] is none or straw.stroke_of(stalk, 1).from.y > words
    }
  }
}

// The window's size, and the heights of its header and its footer, in pixels.
fn World.set_window(edit self, size: Vec2, header: F32, footer: F32) {
  @camera.aspect = size.x / size.y
  (@camera.covered, @camera.covered_below) = (header / size.y, footer / size.y)
}

// Leads the bear across the street for five seconds. A `side` of 1 is toward the viewer.
fn World.cross_street(edit self, side: F32) {
  @apply(:choose(:dance))
  if side == 0 { return }

  @apply(:press)
  for _ in 0..5 * 60 {
    @point_in_picture(street.project(@bear.waist()) + vec2(0, side * 0.5))
    @step()
  }

  @apply(:release)
}

// No twine is under the footer, and no straw that's worn is under the header.
fn World.expect_in_clear(self) {
  top = @camera.from_window(vec2(0, @camera.covered)).y
  bottom = @camera.from_window(vec2(0, 1 - @camera.covered_below)).y
  for painted in figure.strokes(@bear) {
    if painted.finish is :twine { expect painted.from.y + painted.radius < bottom }
  }

  for id, stalk in @bear.stalks {
    expect @bear.costume.seats[id] is none or straw.stroke_of(stalk, 1).from.y > top
  }
}

// Touches the middle of what shows of a loop's front.
fn World.untie_where_seen(edit self, index: Size) {
  seen = eye.specks(@bear, index).filter(speck => speck.is_in_front and speck.shown > 0.5)
  expect not seen.is_empty()
  @press_in_picture(:untie, seen[seen.size / 2].at)
  @apply(:release)
}

// These are the page's own measurements.
test "in each window, wherever the bear stands, all twelve loops are clear and can be untied" {
  set_time_limit(10m)
  var world = World()
  (size, header, footer) = each<(Vec2, F32, F32)>(
    (vec2(700, 340), 44, 106),
    (vec2(480, 320), 65, 106),
    (vec2(568, 320), 71, 106),
    (vec2(667, 375), 43, 106),
    (vec2(320, 480), 123, 127),
    (vec2(1100, 640), 54, 96),
  )

  world.set_window(size, header, footer)
  world.cross_street(each(F32(1), 0, -1))
  world.apply(:choose(:untie))
  world.run(3)
  world.expect_in_clear()

  for index in reverse 0..12 {
    others = world.loops()[..index].list()
    world.untie_where_seen(index)
    expect world.loops() == others
    for _ in 0..10 { world.step() }
  }

  expect world.twine_left() == "16.0 m"
}

test "in whatever order the villagers' loops are untied, the loosened straw hides none of the rest" {
  set_time_limit(5m)
  var rng = random.new(each(0..12)), world = World()
  world.cross_street(F32(rng.below(3) - 1))
  world.apply(:choose(:untie))
  world.run(3)
  for left in reverse 1..=12 {
    index = rng.below(left)
    number = world.loops()[index].number
    world.untie_where_seen(index)
    expect world.loops().size == left - 1 and world.loops().all(cord => cord.number != number)
    for _ in 0..20 { world.step() }
  }
}

test "in any window, even the lowest and slackest loop is clear of the hint and the tools" {
  set_time_limit(10m)
  var rng = random.new(each(0..12)), world = World()
  (least_width, least_height) = if rng.below(2) == 0 { (480, 320) } else { (320, 480) }
  size = vec2(F32(least_width + rng.below(400)), F32(least_height + rng.below(200)))
  world.set_window(size, F32(rng.between(40, 150)), F32(rng.between(90, 130)))

  // A loop round an overfull ankle hangs down to the snow once its straw has gone.
  for _ in 0..280 { expect world.bear.heap(:left_shin, 440) }
  expect world.bear.tie(:left_shin, rng.between(300, 440))
  world.press_in_window(0.5, 0)
  world.run(rng.below(4))
  world.cross_street(F32(rng.float()) * 1.5 - 0.5)
  world.apply(:choose([Tool.heap, :tie, :untie][rng.below(3)]))
  world.run(3)
  world.expect_in_clear()
}

test "the room that the tools need makes no difference to a dance, even one that's begun at once" {
  var world = World()
  world.set_window(vec2(700, 340), 44, 0)
  var cramped = copy world
  cramped.set_window(vec2(700, 340), 44, 106)
  for tool in [Tool.untie, :dance] {
    for input in [Input.choose(tool), :point(vec2(0.65, 0.5)), :press] {
      world.apply(input)
      cramped.apply(input)
    }

    world.run(1)
    cramped.run(1)
  }

  expect cramped.bear.dancer == world.bear.dancer and world.bear.dancer.at.x > 0.3
}

// ## Undo

fn World.loops(self) -> List<Loop> { @bear.costume.twine.loops }

fn World.spare(self) -> Int { @bear.costume.twine.spare }

fn World.press_in_picture(edit self, tool: Tool, place: Vec2) {
  @apply(:choose(tool))
  @point_in_picture(place)
  @apply(:press)
}

// Presses on the front of a loop.
fn World.press_loop(edit self, tool: Tool, index: Size) {
  @press_in_picture(tool, eye.front_of(@bear, index))
}

fn World.untie_by_hand(edit self, index: Size) {
  @press_loop(:untie, index)
  @apply(:release)
}

// Draws twine across a limb, until it has just been thrown round it.
fn World.draw_across(edit self, limb: Limb, at: Along) {
  limb_bone = @bear.bone(limb)
  middle = street.project(limb_bone.along(meters(at)))
  across = street.project(limb_bone.axis).perpendicular().normalize_or_zero()
  @press_in_picture(:tie, middle - across * 0.15)
  @point_in_picture(middle + across * 0.01)
  @step()
  expect @hand.grasp is :hauling(haul) and haul.is_noted
}

// Goes on with a drag, a millimeter at a time, until the loop in hand has this length.
fn World.haul_to(edit self, length: Int) {
  :hauling(haul) = @hand.grasp else panic("there should be a loop in hand")
  while @loops()[haul.index].length > length {
    @point_in_picture(@hand.at + vec2(0.001, 0))
    @step()
  }

  expect @loops()[haul.index].length == length
}

fn World.tie_by_hand(edit self, limb: Limb, at: Along, length: Int) {
  @draw_across(limb, at)
  @haul_to(length)
  @apply(:release)
}

fn World.pull_by_hand(edit self, index: Size, length: Int) {
  @press_loop(:tie, index)
  @haul_to(length)
  @apply(:release)
}

// Goes on with a drag until the loop in hand snaps, and doesn't let go.
fn World.haul_until_snapped(edit self) {
  @point_in_picture(@hand.at + vec2(3, 0))
  @run(1)
  expect @take_mishaps() == [:snapped]
}

// The report offers no Undo, and asking for one anyway changes nothing.
fn World.has_no_undo(self) -> Bool {
  var asked = copy self
  asked.apply(:undo)
  not Report(self).can_undo and asked.bear.costume == @bear.costume and asked.hand == @hand
}

fn World.take_back(edit self) {
  before = Report(self)
  expect before.can_undo
  @apply(:undo)
  after = Report(self)
  expect after == Report { ..before, spare_twine: after.spare_twine, can_undo: after.can_undo }
}

// A new bale, with 1,377 straws on the trunk and a belt of 1,891 millimeters.
fn belted_by_hand() -> World {
  var world = World()
  world.apply(:new_bale)
  world.heap_by_hand(80)
  world.run(2)
  world.tie_by_hand(:trunk, 330, 1891)
  world
}

test "Undo lets a pull out again, and then takes off the loop that one drag tied and pulled" {
  var world = belted_by_hand()
  (belt, seats) = (world.loops()[0], copy world.bear.costume.seats)
  world.pull_by_hand(0, 1720)
  expect world.spare() == 14_280

  world.take_back()
  expect world.loops() == [belt] and world.spare() == 14_109
  world.take_back()
  expect world.loops().is_empty() and world.spare() == 16_000 and world.has_no_undo()
  world.run(1)
  expect world.bear.costume.worn == 1377 and world.bear.costume.seats == seats
}

test "one Undo puts back an untied loop, whatever changed nothing since, and the bear stays yours" {
  var world = World()
  world.apply(:choose(:untie))
  before = world.bear.costume.twine
  expect (before.loops.size, before.spare, before.loops[0].length) == (12, 3048, 1945)
  expect world.has_no_undo()

  world.untie_by_hand(0)
  expect world.spare() == 4993

  // A loop is held but not pulled, and then the sky is touched with each tool.
  world.press_loop(:tie, 0)
  world.run(1)
  for tool in [Tool.heap, :tie, :untie] {
    world.press_in_picture(tool, vec2(2, -3))
    world.step()
    world.apply(:release)
  }

  world.take_back()
  expect world.bear.costume.twine == before and world.tool == :untie and world.has_no_undo()
  world.apply(:want_bale)
  expect world.take_question()
}

test "waiting, the map and another tool lose nothing, and each Undo goes one farther back" {
  set_time_limit(2m)
  var world = World()
  world.apply(:choose(:untie))
  before = world.loops()
  world.untie_by_hand(0)
  world.tie_by_hand(:left_arm, 380, 1000)
  expect world.spare() == 3993 and world.loops()[..11] == before[1..]

  world.run(10)
  world.apply(:look_at(20))
  world.run(1)
  world.apply(:look_at(none))
  for tool in [Tool.dance, :heap] {
    world.apply(:choose(tool))
    world.run(1)
  }

  world.take_back()
  expect world.spare() == 4993 and world.loops() == before[1..]
  world.take_back()
  expect world.spare() == 3048 and world.loops() == before and world.has_no_undo()
}

test "heaping leaves nothing to take back, and that straw stays outside a belt that's put back" {
  var world = belted_by_hand()
  belt = world.loops()[0]
  world.heap_by_hand(16)
  for _ in 0..11 { expect world.bear.heap(:trunk, 330) }
  expect world.bear.costume.worn == 1377 + 300 and world.has_no_undo()

  world.untie_by_hand(0)
  world.take_back()
  expect world.loops() == [belt] and belt.squeeze() > 0 and world.has_no_undo()
  seats = world.bear.costume.seats.filter_map(place => place)
  expect seats.count(seat => seat.beneath >= 1377 and not seat.is_inside(belt)) == 300
}

test "a belt goes back at its length round those of its straws that are left" {
  set_time_limit(2m)
  var world = World()
  world.apply(:new_bale)
  world.heap_by_hand(200)
  for _ in 0..2 { world.step() }
  expect world.bear.tie(:trunk, 329)
  tightness = bundle.tightness(Loop { ..world.loops()[0], length: 2439 })
  while world.bear.tighten(0, tightness) is :pulling {}
  world.run(2)
  belt = world.loops()[0]
  expect (world.bear.costume.worn, belt.length) == (2897, 2439)

  world.untie_by_hand(0)
  world.run(2)
  expect world.bear.costume.worn == 2646
  world.take_back()
  world.run(1)
  expect world.loops() == [Loop { ..belt, held: belt.held - (2897 - 2646) }]
  expect world.bear.costume.worn == 2646
}

test "leading the bear, choosing Watch and taking a new bale each leave nothing to take back" {
  var world = belted_by_hand()
  expect not world.has_no_undo()
  for input in each<List<Input>>([:choose(:dance), :press], [:choose(:watch)], [:new_bale]) {
    world.apply(input)
  }

  world.step()
  world.apply(:release)
  expect world.has_no_undo()
  world.apply(:choose(:tie))
  expect world.has_no_undo()
}

test "what the villagers tied while dressing a bear can't be taken back" {
  var world = interrupted(400, :tie)
  expect world.loops().size > 1 and world.has_no_undo()
}

test "Undo waits for the answer about a new bale, even in the frame that asks" {
  var world = belted_by_hand()
  world.apply(:want_bale)
  expect world.has_no_undo()
  expect world.take_question()
  world.take_back()
  expect world.loops().is_empty()
}

test "Undo leaves a figure and the purse as they are, and does nothing in the middle of a pull" {
  set_time_limit(5m)
  var world = World()
  while Report(world).doorstep != "2 of 3 spins" { world.step() }
  world.apply(:choose(:tie))
  world.run(3)
  (pale, danced) = (world.loops()[9], world.parade.purse.danced)
  expect bundle.tightness(pale) < 0.1

  world.pull_by_hand(9, pale.length - 180)
  world.take_back()
  expect world.loops()[9] == pale and world.parade.purse.danced == danced
  expect Report(world).doorstep == "2 of 3 spins" and Report(world).purse == 35

  world.pull_by_hand(9, pale.length - 30)
  world.press_loop(:tie, 9)
  world.haul_to(pale.length - 60)
  expect world.has_no_undo()
  world.apply(:undo)
  world.haul_to(pale.length - 90)
  world.apply(:release)
  world.take_back()
  expect world.loops()[9].length == pale.length - 30
}

test "a touch with nothing in its grasp still holds Undo back until it's lifted" {
  var world = belted_by_hand()
  world.press_loop(:untie, 0)
  world.step()
  expect world.loops().is_empty() and world.has_no_undo()
  world.apply(:release)
  expect not world.has_no_undo()
}

// Undo can be pressed, but changes nothing on the bear, and says why.
fn World.meet_snap(edit self) {
  before = copy @bear
  @take_back()
  expect @bear.costume.twine == before.costume.twine and @bear == before
  expect @take_mishaps() == [:snap_stays]
}

// The belt is on, and a second loop has snapped above it.
fn snapped_above_belt() -> World {
  var world = belted_by_hand()
  world.draw_across(:trunk, 150)
  world.haul_until_snapped()
  world.apply(:release)
  expect world.bear.costume.twine.snapped == 1042 and world.spare() == 13_067
  world
}

test "a snap counts as one Undo, which leaves the belt on, and the next takes the belt off" {
  var world = snapped_above_belt()
  world.meet_snap()
  expect world.loops().size == 1 and world.spare() == 13_067
  world.take_back()
  expect world.loops().is_empty() and world.spare() == 14_958 and world.has_no_undo()
}

test "Undo meets a snap in its turn, between the drags before and after it" {
  var world = snapped_above_belt()
  world.pull_by_hand(0, 1720)
  expect world.spare() == 13_238
  world.take_back()
  expect world.loops()[0].length == 1891 and world.spare() == 13_067
  world.meet_snap()
  world.take_back()
  expect world.loops().is_empty() and world.has_no_undo()
}

test "whatever leaves nothing to take back forgets a snap too" {
  var world = snapped_above_belt()
  match each(Tool.heap, :dance, :watch) {
    :heap => world.heap_by_hand(0)
    :dance => world.hold_at_pixel(:dance, vec2(550, 320), steps: 1)
    else => world.apply(each(Input.choose(:watch), :new_bale))
  }

  expect world.has_no_undo()
}

test "a snap can't be taken back, and nor can what was done to that loop before" {
  var world = belted_by_hand()
  if each(false, true) { world.pull_by_hand(0, 1800) }
  world.press_loop(:tie, 0)
  world.haul_until_snapped()
  world.apply(:release)
  world.meet_snap()
  expect world.bear.costume.twine.snapped > 1600 and world.has_no_undo()
}

test "Undo goes on from a snap, and finds the loop before it though that has moved up the list" {
  var world = World()
  world.apply(:choose(:tie))
  before = world.loops()
  world.pull_by_hand(5, before[5].length - 10)
  world.press_loop(:tie, 0)
  world.haul_until_snapped()
  expect world.has_no_undo()

  world.apply(:release)
  snapped = world.bear.costume.twine.snapped
  world.meet_snap()
  world.take_back()
  expect world.loops() == before[1..] and world.spare() == 3048 + 1945 - snapped
  expect world.has_no_undo()
}

test "Undo passes over a loop whose twine has since been snapped" {
  var world = World()
  world.apply(:choose(:untie))
  before = world.loops()
  world.untie_by_hand(11)
  world.untie_by_hand(0)
  var snaps = 0
  while world.spare() >= 1945 {
    world.draw_across(:left_thigh, 380)
    world.haul_until_snapped()
    world.apply(:release)
    snaps += 1
  }

  for _ in 0..snaps { world.meet_snap() }

  // There's too little for the waist loop, but enough for the shin's.
  world.take_back()
  expect world.loops() == before[1..] and world.has_no_undo()
}

// A loop's number, limb, place and length.
type Knot = (Int, Limb, Int, Int)

fn World.knots(self) -> List<Knot> {
  @loops().map(cord => (cord.number, cord.limb, Int(cord.at), Int(cord.length)))
}

data Page { knots: List<Knot>, is_snap: Bool = false }

// A plain account of Undo, which copies all of the knots before each drag that changes any.
data Album { pages: List<Page> = [] }

// A loop that has snapped was never there, so the drags that only changed it changed nothing. But
// each snap keeps its page.
fn Album.strike_out(edit self, number: Int, now: List<Knot>) {
  pages = @pages.map(page => Page { ..page, knots: page.knots.filter(knot => knot.0 != number) })
    + [Page { knots: now }]
  @pages.clear()
  for index, page in pages[..pages.size - 1] {
    if page.is_snap or page.knots != pages[index + 1].knots { @pages.push(page) }
  }
}

fn Album.watch_drag(edit self, edit world: World, edit rng: random.Rng) {
  (before, was) = (world.knots(), copy world.bear.costume)
  tool = [Tool.tie, :tie, :tie, :tie, :tie, :untie, :untie, :untie, :heap, :dance][rng.below(10)]
  if before.is_empty() or rng.below(3) == 0 {
    world.press_in_picture(
      tool,
      street.project(world.bear.waist()) - vec2(0.6, F32(rng.float()) * 2 - 1),
    )
  } else {
    world.press_loop(tool, rng.below(before.size))
  }

  world.point_in_picture(world.hand.at + vec2(F32(rng.float()) * 1.3, 0))
  for _ in 0..rng.between(1, 25) { world.step() }
  world.apply(:release)

  (now, costume) = (world.knots(), world.bear.costume)
  is_heaped = List.filled_by(4000, id => was.seats[id] is none and costume.seats[id] is not none)
  if tool is :dance or is_heaped.has(true) {
    @pages.clear()
  } else if costume.twine.snapped > was.twine.snapped {
    if before.first_where(knot => not now.has(knot)) is some(gone) { @strike_out(gone.0, now) }
    @pages.push(Page { knots: now, is_snap: true })
  } else if now != before {
    @pages.push(Page { knots: before })
  }
}

test "whatever the player does, each Undo turns back one page of an album of the loops" {
  set_time_limit(5m)
  var rng = random.new(each(0..24)), world = World(), album = Album {}
  world.apply(:choose(:tie))
  for _ in 0..60 {
    if rng.below(3) > 0 {
      album.watch_drag(edit world, edit rng)
      continue
    }

    left = 16_000 - world.bear.costume.twine.snapped
    if album.pages.pop() is some(page) {
      seats = copy world.bear.costume.seats
      _ = world.take_mishaps()
      world.take_back()
      expect world.knots() == page.knots and world.spare() == left - page.knots.sum(knot => knot.3)
      expect world.take_mishaps().size == Int(page.is_snap)
      expect world.bear.costume.seats == seats
    } else {
      expect world.has_no_undo()
    }
  }
}

// ## Straw over a loop

// These tests give places in pixels, in a window of this size.
const desktop: Vec2 = vec2(1100, 640)

fn new_bale_on_desktop() -> World {
  var world = World()
  world.camera.aspect = desktop.x / desktop.y
  world.apply(:new_bale)
  world.run(3)
  world
}

// Presses at one pixel, holds at another, lets go, and waits for a second.
fn World.drag_between_pixels(edit self, tool: Tool, from: Vec2, to: Vec2, steps: Int = 60) {
  for input in [Input.choose(tool), :point(from / desktop), :press, :point(to / desktop)] {
    @apply(input)
  }

  for _ in 0..steps { @step() }
  @apply(:release)
  @run(1)
}

fn World.hold_at_pixel(edit self, tool: Tool, pixel: Vec2, steps: Int = 60) {
  @drag_between_pixels(tool, pixel, pixel, steps: steps)
}

fn World.twine_left(self) -> Text { "{(F64(@spare()) / 1000.0).to_fixed(1)} m" }

fn World.warns_of_loose_straw(edit self) -> Bool {
  @apply(:choose(:dance))
  Report(self).hint == "Nothing is tied on, so the first stamps will shake it all off."
}

// The bare trunk was tied, and then about a thousand straws were heaped on it.
fn heaped_over_loop() -> World {
  var world = new_bale_on_desktop()
  world.drag_between_pixels(:tie, vec2(500, 320), vec2(665, 320))
  expect world.twine_left() == "15.3 m"
  world.hold_at_pixel(:heap, vec2(550, 320))
  expect world.bear.costume.worn == 1037
  world
}

test "straw that's heaped over a loop is seen to lie over it, and it can be untied where it shows" {
  var world = heaped_over_loop()
  expect eye.band(world.bear, 0).is_buried()

  speck = eye.specks(world.bear, 0).max_by(it => it.shown) else panic("a loop has pixels")
  world.press_in_picture(:untie, speck.at)
  expect world.twine_left() == "16.0 m"
}

test "Dance warns that nothing is tied on, though there's a loop under the straw" {
  var world = heaped_over_loop()
  expect world.warns_of_loose_straw()
}

test "a belt is an unbroken band until more is heaped, and so is a second loop round it all" {
  var world = new_bale_on_desktop()
  world.hold_at_pixel(:heap, vec2(550, 320), steps: 30)
  world.drag_between_pixels(:tie, vec2(460, 320), vec2(680, 320))
  expect world.bear.costume.worn == 527 and eye.band(world.bear, 0).is_unbroken()

  world.hold_at_pixel(:heap, vec2(550, 320), steps: 39)
  expect world.bear.costume.worn == 1207 and eye.band(world.bear, 0).is_buried()
  expect not world.warns_of_loose_straw()

  world.drag_between_pixels(:tie, vec2(440, 320), vec2(700, 320))
  expect eye.band(world.bear, 1).is_unbroken() and eye.band(world.bear, 0).is_buried()
}

// ## Hidden loops

// A thigh has a loop, which the trunk's straw hides, and the trunk has a belt just above that.
fn belted_over_thigh() -> World {
  var world = new_bale_on_desktop()
  world.hold_at_pixel(:heap, vec2(518, 385))
  world.drag_between_pixels(:tie, vec2(450, 355), vec2(620, 355))
  world.hold_at_pixel(:heap, vec2(550, 320))
  world.drag_between_pixels(:tie, vec2(440, 340), vec2(680, 340))
  expect world.loops().map(cord => cord.limb) == [:right_thigh, :trunk]
  expect world.twine_left() == "13.5 m" and eye.band(world.bear, 0).shown == 0
  world
}

test "a touch below a belt unties it, and not the thigh's loop that's hidden there" {
  var world = belted_over_thigh()
  hidden = world.loops()[0]
  world.hold_at_pixel(:untie, vec2(520, 354))
  expect world.twine_left() == "15.3 m"
  world.hold_at_pixel(:untie, vec2(520, 358))
  expect world.loops() == [hidden]
}

test "a hard pull from over a hidden loop leaves it just as it was" {
  var world = belted_over_thigh()
  hidden = world.loops()[0]
  world.drag_between_pixels(:tie, vec2(520, 359), vec2(720, 359))
  expect world.loops()[0] == hidden
}

// ## A drag after a look

test "just after a look along the map, dancing on the spot still finishes the door's figure" {
  set_time_limit(5m)
  var world = World()
  world.camera.aspect = desktop.x / desktop.y
  world.stroll_to(5.4)
  world.press_in_window(0.5, 200 / desktop.y)
  while Report(world).doorstep != "5 of 8 stamps" { world.step() }
  world.apply(:release)
  world.run(2)

  world.apply(:look_at(street.length))
  world.run(2)
  world.apply(:look_at(none))
  for _ in 0..each(0, 30, 60) { world.step() }
  world.hold_at_pixel(:dance, vec2(550, 200), steps: 180)
  expect world.bear.dancer.at.x.is_near(5.4, 0.05) and Report(world).doorstep == "Paid 36p"
}

type Moments = Int where 0 <= it <= 40

// The pointer may still be on the map when the drag begins, as a second finger can be.
test "whenever and wherever the player has looked, the same drag is the same dance" (
  place: u8,
  looking: Moments,
  waiting: Moments?,
  x: u8,
  y: u8,
) {
  set_time_limit(5m)
  var world = World()
  world.apply(:choose(:dance))

  var distracted = copy world
  distracted.apply(:look_at(F32(place) / 8))
  for step in 0..looking + (waiting else 0) + 20 {
    if step == looking and waiting is not none { distracted.apply(:look_at(none)) }
    if step == looking + (waiting else 0) {
      world.press_in_window(F32(x) / 255, F32(y) / 255)
      distracted.press_in_window(F32(x) / 255, F32(y) / 255)
    }

    world.step()
    distracted.step()
  }

  expect distracted.bear.dancer == world.bear.dancer
}

test "while the villagers look back along the trail, a drag above the bear dances it on the spot" {
  set_time_limit(5m)
  var world = World()
  _ = world.watch_to_bonfire()
  world.run(10)
  x = world.bear.dancer.at.x
  expect not world.camera.can_see(x)

  world.press_in_window(0.5, 0.3)
  world.run(3)
  expect world.bear.dancer.at.x.is_near(x, 0.01) and world.bear.dancer.vigor > 0.5
}
