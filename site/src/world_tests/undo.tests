// Undo, and the album that's a plain model of it.
import random
import shading { vec2 }
import ../motion/bone { meters }
import ../motion/bundle
import ../play/hand { Tool }
import ../report { Report }
import ../rules/body { Along, Limb }
import ../rules/twine { Loop }
import ../scene/eye
import ../street
import ../world {
  Input, World, heap_by_hand, heap_directly, hold_at_pixel, interrupted, loops, point_in_picture,
  press_in_picture, run, spare, tie_directly, tighten_directly,
}

// Presses on the front of a loop.
fn press_loop(edit world: World, tool: Tool, index: Size) {
  press_in_picture(edit world, tool, eye.front_of(world.bear, index))
}

fn untie_by_hand(edit world: World, index: Size) {
  press_loop(edit world, :untie, index)
  world.apply(:release)
}

// Draws twine across a limb, until it has just been thrown round it.
fn draw_across(edit world: World, limb: Limb, at: Along) {
  limb_bone = world.bear.bone(limb)
  middle = street.project(limb_bone.along(meters(at)))
  across = street.project(limb_bone.axis).perpendicular().normalize_or_zero()
  press_in_picture(edit world, :tie, middle - across * 0.15)
  point_in_picture(edit world, middle + across * 0.01)
  world.step()
  expect world.player.hand.grasp is :hauling(haul) and haul.is_noted
}

// Goes on with a drag, a millimeter at a time, until the loop in hand has this length.
fn haul_to(edit world: World, length: Int) {
  :hauling(haul) = world.player.hand.grasp else panic("there should be a loop in hand")
  while loops(world)[haul.index].length > length {
    point_in_picture(edit world, world.player.hand.at + vec2(0.001, 0))
    world.step()
  }

  expect loops(world)[haul.index].length == length
}

fn tie_by_hand(edit world: World, limb: Limb, at: Along, length: Int) {
  draw_across(edit world, limb, at)
  haul_to(edit world, length)
  world.apply(:release)
}

fn pull_by_hand(edit world: World, index: Size, length: Int) {
  press_loop(edit world, :tie, index)
  haul_to(edit world, length)
  world.apply(:release)
}

// Goes on with a drag until the loop in hand snaps, and doesn't let go.
fn haul_until_snapped(edit world: World) {
  point_in_picture(edit world, world.player.hand.at + vec2(3, 0))
  run(edit world, 1)
  expect world.take_mishaps() == [:snapped]
}

// The report offers no Undo, and asking for one anyway changes nothing.
fn has_no_undo(world: World) -> Bool {
  var asked = copy world
  asked.apply(:undo)
  not Report(world).can_undo
    and asked.bear.costume == world.bear.costume
    and asked.player.hand == world.player.hand
}

fn take_back(edit world: World) {
  before = Report(world)
  expect before.can_undo
  world.apply(:undo)
  after = Report(world)
  expect after == Report { ..before, spare_twine: after.spare_twine, can_undo: after.can_undo }
}

// A new bale, with 1,377 straws on the trunk and a belt of 1,891 millimeters.
fn belted_by_hand() -> World {
  var world = World()
  world.apply(:new_bale)
  heap_by_hand(edit world, 80)
  run(edit world, 2)
  tie_by_hand(edit world, :trunk, 330, 1891)
  world
}

// Undo can be pressed, but changes nothing on the bear, and says why.
fn meet_snap(edit world: World) {
  before = copy world.bear
  take_back(edit world)
  expect world.bear.costume.twine == before.costume.twine and world.bear == before
  expect world.take_mishaps() == [:snap_stays]
}

// The belt is on, and a second loop has snapped above it.
fn snapped_above_belt() -> World {
  var world = belted_by_hand()
  draw_across(edit world, :trunk, 150)
  haul_until_snapped(edit world)
  world.apply(:release)
  expect world.bear.costume.twine.snapped == 1042 and spare(world) == 13_067
  world
}

// A loop's number, limb, place and length.
type Knot = (Int, Limb, Int, Int)

fn knots(world: World) -> List<Knot> {
  loops(world).map(cord => (cord.number, cord.limb, Int(cord.at), Int(cord.length)))
}

data Page { knots: List<Knot>, is_snap: Bool = false }

// A plain account of Undo, which copies all of the knots before each drag that changes any.
data Album { pages: List<Page> = [] }

// A loop that has snapped was never there, so the drags that only changed it changed nothing. But
// each snap keeps its page.
fn Album.strike_out(edit self, number: Int, now: List<Knot>) {
  pages = @pages.map(page => Page { ..page, knots: page.knots.filter(knot => knot.0 != number) })
    + [Page { knots: now }]
  @pages.clear()
  for index, page in pages[..pages.size - 1] {
    if page.is_snap or page.knots != pages[index + 1].knots { @pages.push(page) }
  }
}

fn Album.watch_drag(edit self, edit world: World, edit rng: random.Rng) {
  (before, was) = (knots(world), copy world.bear.costume)
  tool = [Tool.tie, :tie, :tie, :tie, :tie, :untie, :untie, :untie, :heap, :dance][rng.below(10)]
  if before.is_empty() or rng.below(3) == 0 {
    press_in_picture(
      edit world,
      tool,
      street.project(world.bear.waist()) - vec2(0.6, F32(rng.float()) * 2 - 1),
    )
  } else {
    press_loop(edit world, tool, rng.below(before.size))
  }

  point_in_picture(edit world, world.player.hand.at + vec2(F32(rng.float()) * 1.3, 0))
  for _ in 0..rng.between(1, 25) { world.step() }
  world.apply(:release)

  (now, costume) = (knots(world), world.bear.costume)
  is_heaped = List.filled_by(4000, id => was.seats[id] is none and costume.seats[id] is not none)
  if tool is :dance or is_heaped.has(true) {
    @pages.clear()
  } else if costume.twine.snapped > was.twine.snapped {
    if before.first_where(knot => not now.has(knot)) is some(gone) { @strike_out(gone.0, now) }
    @pages.push(Page { knots: now, is_snap: true })
  } else if now != before {
    @pages.push(Page { knots: before })
  }
}

test "Undo lets a pull out again, and then takes off the loop that one drag tied and pulled" {
  var world = belted_by_hand()
  (belt, seats) = (loops(world)[0], copy world.bear.costume.seats)
  pull_by_hand(edit world, 0, 1720)
  expect spare(world) == 14_280

  take_back(edit world)
  expect loops(world) == [belt] and spare(world) == 14_109
  take_back(edit world)
  expect loops(world).is_empty() and spare(world) == 16_000 and has_no_undo(world)
  run(edit world, 1)
  expect world.bear.costume.worn == 1377 and world.bear.costume.seats == seats
}

test "one Undo puts back an untied loop, whatever changed nothing since, and the bear stays yours" {
  var world = World()
  world.apply(:choose(:untie))
  before = world.bear.costume.twine
  expect (before.loops.size, before.spare, before.loops[0].length) == (12, 3048, 1945)
  expect has_no_undo(world)

  untie_by_hand(edit world, 0)
  expect spare(world) == 4993

  // A loop is held but not pulled, and then the sky is touched with each tool.
  press_loop(edit world, :tie, 0)
  run(edit world, 1)
  for tool in [Tool.heap, :tie, :untie] {
    press_in_picture(edit world, tool, vec2(2, -3))
    world.step()
    world.apply(:release)
  }

  take_back(edit world)
  expect world.bear.costume.twine == before and world.player.tool == :untie and has_no_undo(world)
  world.apply(:want_bale)
  expect world.take_question()
}

test "waiting, the map and another tool lose nothing, and each Undo goes one farther back" {
  set_time_limit(2m)
  var world = World()
  world.apply(:choose(:untie))
  before = loops(world)
  untie_by_hand(edit world, 0)
  tie_by_hand(edit world, :left_arm, 380, 1000)
  expect spare(world) == 3993 and loops(world)[..11] == before[1..]

  run(edit world, 10)
  world.apply(:look_at(20))
  run(edit world, 1)
  world.apply(:look_at(none))
  for tool in [Tool.dance, :heap] {
    world.apply(:choose(tool))
    run(edit world, 1)
  }

  take_back(edit world)
  expect spare(world) == 4993 and loops(world) == before[1..]
  take_back(edit world)
  expect spare(world) == 3048 and loops(world) == before and has_no_undo(world)
}

test "heaping leaves nothing to take back, and that straw stays outside a belt that's put back" {
  var world = belted_by_hand()
  belt = loops(world)[0]
  heap_by_hand(edit world, 16)
  heap_directly(edit world, :trunk, 330, 11)
  expect world.bear.costume.worn == 1377 + 300 and has_no_undo(world)

  untie_by_hand(edit world, 0)
  take_back(edit world)
  expect loops(world) == [belt] and belt.squeeze() > 0 and has_no_undo(world)
  seats = world.bear.costume.seats.filter_map(place => place)
  expect seats.count(seat => seat.beneath >= 1377 and not seat.is_inside(belt)) == 300
}

test "a belt goes back at its length round those of its straws that are left" {
  set_time_limit(2m)
  var world = World()
  world.apply(:new_bale)
  heap_by_hand(edit world, 200)
  for _ in 0..2 { world.step() }
  tie_directly(edit world, :trunk, 329)
  tightness = bundle.tightness(Loop { ..loops(world)[0], length: 2439 })
  tighten_directly(edit world, 0, tightness)
  run(edit world, 2)
  belt = loops(world)[0]
  expect (world.bear.costume.worn, belt.length) == (2897, 2439)

  untie_by_hand(edit world, 0)
  run(edit world, 2)
  expect world.bear.costume.worn == 2646
  take_back(edit world)
  run(edit world, 1)
  expect loops(world) == [Loop { ..belt, held: belt.held - (2897 - 2646) }]
  expect world.bear.costume.worn == 2646
}

test "leading the bear, choosing Watch and taking a new bale each leave nothing to take back" {
  var world = belted_by_hand()
  expect not has_no_undo(world)
  for input in each<List<Input>>([:choose(:dance), :press], [:choose(:watch)], [:new_bale]) {
    world.apply(input)
  }

  world.step()
  world.apply(:release)
  expect has_no_undo(world)
  world.apply(:choose(:tie))
  expect has_no_undo(world)
}

test "what the villagers tied while dressing a bear can't be taken back" {
  var world = interrupted(400, :tie)
  expect loops(world).size > 1 and has_no_undo(world)
}

test "Undo waits for the answer about a new bale, even in the frame that asks" {
  var world = belted_by_hand()
  world.apply(:want_bale)
  expect has_no_undo(world)
  expect world.take_question()
  take_back(edit world)
  expect loops(world).is_empty()
}

test "Undo leaves a figure and the purse as they are, and does nothing in the middle of a pull" {
  set_time_limit(5m)
  var world = World()
  while Report(world).doorstep != "2 of 3 spins" { world.step() }
  world.apply(:choose(:tie))
  run(edit world, 3)
  (pale, danced) = (loops(world)[9], world.parade.purse.danced)
  expect bundle.tightness(pale) < 0.1

  pull_by_hand(edit world, 9, pale.length - 180)
  take_back(edit world)
  expect loops(world)[9] == pale and world.parade.purse.danced == danced
  expect Report(world).doorstep == "2 of 3 spins" and Report(world).purse == 35

  pull_by_hand(edit world, 9, pale.length - 30)
  press_loop(edit world, :tie, 9)
  haul_to(edit world, pale.length - 60)
  expect has_no_undo(world)
  world.apply(:undo)
  haul_to(edit world, pale.length - 90)
  world.apply(:release)
  take_back(edit world)
  expect loops(world)[9].length == pale.length - 30
}

test "a touch with nothing in its grasp still holds Undo back until it's lifted" {
  var world = belted_by_hand()
  press_loop(edit world, :untie, 0)
  world.step()
  expect loops(world).is_empty() and has_no_undo(world)
  world.apply(:release)
  expect not has_no_undo(world)
}

test "a snap counts as one Undo, which leaves the belt on, and the next takes the belt off" {
  var world = snapped_above_belt()
  meet_snap(edit world)
  expect loops(world).size == 1 and spare(world) == 13_067
  take_back(edit world)
  expect loops(world).is_empty() and spare(world) == 14_958 and has_no_undo(world)
}

test "Undo meets a snap in its turn, between the drags before and after it" {
  var world = snapped_above_belt()
  pull_by_hand(edit world, 0, 1720)
  expect spare(world) == 13_238
  take_back(edit world)
  expect loops(world)[0].length == 1891 and spare(world) == 13_067
  meet_snap(edit world)
  take_back(edit world)
  expect loops(world).is_empty() and has_no_undo(world)
}

test "whatever leaves nothing to take back forgets a snap too" {
  var world = snapped_above_belt()
  match each(Tool.heap, :dance, :watch) {
    :heap => heap_by_hand(edit world, 0)
    :dance => hold_at_pixel(edit world, :dance, vec2(550, 320), steps: 1)
    else => world.apply(each(Input.choose(:watch), :new_bale))
  }

  expect has_no_undo(world)
}

test "a snap can't be taken back, and nor can what was done to that loop before" {
  var world = belted_by_hand()
  if each(false, true) { pull_by_hand(edit world, 0, 1800) }
  press_loop(edit world, :tie, 0)
  haul_until_snapped(edit world)
  world.apply(:release)
  meet_snap(edit world)
  expect world.bear.costume.twine.snapped > 1600 and has_no_undo(world)
}

test "Undo goes on from a snap, and finds the loop before it though that has moved up the list" {
  var world = World()
  world.apply(:choose(:tie))
  before = loops(world)
  pull_by_hand(edit world, 5, before[5].length - 10)
  press_loop(edit world, :tie, 0)
  haul_until_snapped(edit world)
  expect has_no_undo(world)

  world.apply(:release)
  snapped = world.bear.costume.twine.snapped
  meet_snap(edit world)
  take_back(edit world)
  expect loops(world) == before[1..] and spare(world) == 3048 + 1945 - snapped
  expect has_no_undo(world)
}

test "Undo passes over a loop whose twine has since been snapped" {
  var world = World()
  world.apply(:choose(:untie))
  before = loops(world)
  untie_by_hand(edit world, 11)
  untie_by_hand(edit world, 0)
  var snaps = 0
  while spare(world) >= 1945 {
    draw_across(edit world, :left_thigh, 380)
    haul_until_snapped(edit world)
    world.apply(:release)
    snaps += 1
  }

  for _ in 0..snaps { meet_snap(edit world) }

  // There's too little for the waist loop, but enough for the shin's.
  take_back(edit world)
  expect loops(world) == before[1..] and has_no_undo(world)
}

test "whatever the player does, each Undo turns back one page of an album of the loops" {
  set_time_limit(5m)
  var rng = random.new(each(0..24)), world = World(), album = Album {}
  world.apply(:choose(:tie))
  for _ in 0..60 {
    if rng.below(3) > 0 {
      album.watch_drag(edit world, edit rng)
      continue
    }

    left = 16_000 - world.bear.costume.twine.snapped
    if album.pages.pop() is some(page) {
      seats = copy world.bear.costume.seats
      _ = world.take_mishaps()
      take_back(edit world)
      expect knots(world) == page.knots and spare(world) == left - page.knots.sum(knot => knot.3)
      expect world.take_mishaps().size == Int(page.is_snap)
      expect world.bear.costume.seats == seats
    } else {
      expect has_no_undo(world)
    }
  }
}
