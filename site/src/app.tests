import shading { Vec2 }
import test_tabs { BrowserTab, TestColor, becomes_true, css, open_blank_tab, open_tab, wait }
import ./camera { Camera, Window }
import ./play/cameras { Cameras }
import ./world { World, cross_street, run }

with test_tabs

// ## Opening the page

// The villagers have just set off. While the bear parades, the usual window has 100 pixels to the
// meter, and the middle of the street is 354 pixels down.
fn open_page(
  width: Int = 800,
  height: Int = 460,
  is_drawn: Bool = false,
  has_touch: Bool = false,
) -> BrowserTab {
  tab = open_blank_tab()
  tab.add_gpu()
  if has_touch { tab.add_touch_screen() }
  tab.resize(width, height)
  tab.set_frame_rate(15)
  tab.set_gpu_drawing(is_drawn)
  tab.visit("/")
  wait(200ms)
  tab
}

// A bare figure with the heaping tool, on a touch screen that draws nothing.
fn open_bare_figure(width: Int = 800, height: Int = 460) -> BrowserTab {
  tab = open_page(width: width, height: height, has_touch: true)
  tab.click("New bale")
  wait(2s)
  tab
}

// A figure with some straw and a belt, and the tying tool.
fn open_belted_figure() -> BrowserTab {
  tab = open_bare_figure()
  hold_at(tab, 400, 220)
  wait(300ms)
  tab.pointer_up()
  tab.click("Tie")
  drag(tab, (340, 230), (500, 230))
  wait(100ms)
  tab
}

// The villagers' bear has been led toward the viewer for five seconds, and the tool is Untie.
fn open_on_near_side(width: Int, height: Int) -> BrowserTab {
  tab = open_page(width: width, height: height)
  tab.press("4")
  hold_at(tab, width / 2, height * 245 / 340)
  wait(5s)
  tab.pointer_up()
  tab.press("3")
  pass_time(tab, 3s)
  tab
}

fn reload_with(tab: BrowserTab, saved: Str?) {
  if saved is some(text) { tab.store(:local, "best", text) }
  tab.reload()
  tab.set_gpu_drawing(false)
  wait(200ms)
}

// ## Playing

// Drawing is slow in a test, so this only draws the last frames.
fn pass_time(tab: BrowserTab, time: Duration) {
  tab.set_gpu_drawing(false)
  wait(time)
  tab.set_gpu_drawing(true)
  wait(150ms)
}

fn hold_at(tab: BrowserTab, x: Int, y: Int) {
  tab.point_at(css("canvas"), F64(x), F64(y))
  tab.pointer_down()
}

fn touch_at(tab: BrowserTab, x: Int, y: Int) {
  hold_at(tab, x, y)
  tab.pointer_up()
  wait(100ms)
}

// Presses at one pixel and moves to another, without letting go.
fn begin_drag(tab: BrowserTab, from: (Int, Int), to: (Int, Int)) {
  hold_at(tab, from.0, from.1)
  tab.point_at(css("canvas"), F64(to.0), F64(to.1))
}

fn drag(tab: BrowserTab, from: (Int, Int), to: (Int, Int), time: Duration = 500ms) {
  begin_drag(tab, from, to)
  wait(time)
  tab.pointer_up()
}

// With Tie, this throws a loop round the chest and pulls until it snaps.
fn snap_new_loop(tab: BrowserTab) { drag(tab, (380, 200), (700, 200), time: 1s) }

// Takes over the villagers' first bear, spins it straight to the bonfire for 14p, and reads that
// line of the card.
fn spin_to_bonfire(tab: BrowserTab) -> Text {
  hold_at(tab, 700, 200)
  wait(35s)
  tab.pointer_up()
  tab.texts(css(".outcome .total")).join("")
}

// ## Reading the page

fn tally(tab: BrowserTab) -> List<Text> { tab.texts(css(".tally dd")) }

fn twine_left(tab: BrowserTab) -> Text {
  wait(200ms)
  tally(tab)[2]
}

// Whether straw goes onto the figure in the next moment.
fn is_heaping(tab: BrowserTab) -> Bool {
  wait(100ms)
  before = tally(tab)[0]
  wait(150ms)
  tally(tab)[0] != before
}

const question = "Start again with a new bale?"

fn is_asking(tab: BrowserTab) -> Bool {
  wait(200ms)
  tab.is_visible(question)
}

fn comes_to_say(tab: BrowserTab, time: Duration, words: Str) -> Bool {
  becomes_true(time, () => tab.texts(css(".doorstep")) == [words])
}

fn doors_on_map(tab: BrowserTab) -> (Int, Int) {
  (tab.count(css(".trail-map .paid")), tab.count(css(".trail-map .waiting")))
}

// ## Reading the picture

// Of 20 pixels on a line, how many have this kind of color.
fn count_along(
  tab: BrowserTab,
  from: (Int, Int),
  to: (Int, Int),
  is_wanted: fn(TestColor) -> Bool,
) -> Int {
  var found = 0
  for k in 0..20 {
    (x, y) = (from.0 + (to.0 - from.0) * k / 20, from.1 + (to.1 - from.1) * k / 20)
    if is_wanted(tab.color_at(css("canvas"), F64(x), F64(y))) { found += 1 }
  }

  found
}

fn is_golden(color: TestColor) -> Bool { color.r > color.g > color.b + 25 and color.g > 90 }

fn is_brown(color: TestColor) -> Bool { 110 > color.r > color.g > color.b }

fn is_red(color: TestColor) -> Bool {
  color.r > 130 and color.r > 2 * color.g and color.r > 2 * color.b
}

// ## Measuring the layout

const windows: List<(Int, Int)> = [
  (740, 340), (568, 320), (667, 375), (844, 390), (600, 600), (700, 500), (360, 640), (390, 844),
  (769, 1024), (1280, 720), (320, 568), (320, 640), (360, 700), (448, 800), (449, 800),
]

// Each figure of the tally is on one line, and nothing that's in the window overlaps anything else.
fn expect_tidy(tab: BrowserTab, width: Int, height: Int) {
  expect tab.bounding_boxes(css(".tally dt, .tally dd")).all(box => box.height < 30)
  boxes = tab.bounding_boxes(
    css("h1, .trail-map, .tally div, .doorstep, .outcome, .hint, .toolbar, .undo")
  )
  for index, box in boxes {
    expect box.x >= 0 and box.x + box.width <= F64(width)
    expect box.y >= 0 and box.y + box.height <= F64(height)
    expect not boxes[..index].any(other => other.overlaps(box))
  }
}

fn window_of(tab: BrowserTab) -> Window {
  canvas = tab.bounding_box(css("canvas"))
  Window {
    aspect: F32(canvas.width / canvas.height),
    covered: F32(tab.bounding_box(css("header")).height / canvas.height),
    covered_below: F32(tab.bounding_box(css("footer")).height / canvas.height),
  }
}

// A parade's camera at the start of the street, before it has drawn back at all.
fn closest_parade_camera(tab: BrowserTab) -> Camera {
  var fresh = Cameras()
  fresh.window = window_of(tab)
  fresh.main()
}

// Where a world's camera comes to rest in the tab's window.
fn settled_camera(tab: BrowserTab, world: World) -> Camera {
  var settled = copy world
  settled.set_window(window_of(tab))
  run(edit settled, 3)
  settled.camera()
}

// The pixel at which a camera shows a place in the picture.
fn pixel_of(tab: BrowserTab, camera: Camera, place: Vec2) -> (F64, F64) {
  (canvas, view) = (tab.bounding_box(css("canvas")), camera.view())
  share = (place - view.top_left) / view.size
  (F64(share.x) * canvas.width, F64(share.y) * canvas.height)
}

// The camera keeps the bear below the header, and its arms reach 1.1 meters to each side.
fn is_clear_of_bear(tab: BrowserTab, part: Str) -> Bool {
  (box, header) = (tab.bounding_box(css(part)), tab.bounding_box(css("header")))
  (arm_x, _) = pixel_of(tab, closest_parade_camera(tab), vec2(-1.1, 0))
  box.y + box.height <= header.height or box.x + box.width < arm_x
}

// ## The picture

test "without a GPU, the page says what it needs" {
  expect open_tab("/").is_visible("This page needs WebGPU.")
}

test "the first screen has a masked bear in straw and red twine" {
  set_time_limit(5m)
  tab = open_page(is_drawn: true)
  expect count_along(tab, (400, 120), (400, 280), is_golden) >= 12
  expect count_along(tab, (400, 255), (400, 275), is_red) >= 1
  expect count_along(tab, (385, 184), (415, 184), is_brown) >= 5
  expect count_along(tab, (550, 354), (750, 354), is_golden) == 0
}

test "the dance leaves a trail and a line of lanterns behind the bear" {
  set_time_limit(5m)
  tab = open_page(is_drawn: true)
  pass_time(tab, 12s)
  expect count_along(tab, (100, 334), (350, 334), is_golden) >= 3
  expect count_along(tab, (650, 334), (790, 334), is_golden) == 0
  expect count_along(tab, (128, 185), (148, 185), color => color.r > 225 and is_golden(color)) >= 6
  expect tally(tab)[3] == "9 of 40"

  // The map has straw near the start, and none on the half of the street that's still ahead.
  bars = tab.attribute(css(".trail-map [role=img] path"), "d") else ""
  stretches = bars.split('M').list().filter_map(bar => bar.cut('.').0.to_int())
  expect stretches.has(10) and stretches.all(stretch => stretch < 40)
}

test "the street has snow, lit houses, lamps, villagers, a drum and a moon" {
  set_time_limit(5m)
  tab = open_page(is_drawn: true)
  expect count_along(tab, (0, 440), (800, 440), color => color.b > color.r > 100) == 20
  expect count_along(tab, (220, 208), (240, 208), is_golden) >= 8
  expect count_along(tab, (640, 98), (680, 98), color => color.g > 200) >= 4
  expect count_along(tab, (540, 260), (565, 260), color => color.r > 2 * color.g) >= 10
  expect count_along(tab, (262, 258), (312, 258), is_red) >= 1
  expect count_along(tab, (295, 61), (335, 61), color => color.g > 220) >= 2
}

test "the bear casts a shadow, a lamp has a halo, and there's bunting overhead" {
  set_time_limit(5m)
  tab = open_page(is_drawn: true)
  canvas = css("canvas")
  expect tab.color_at(canvas, 403, 360).b < tab.color_at(canvas, 403, 395).b - 30
  expect tab.color_at(canvas, 672, 85).r > tab.color_at(canvas, 600, 85).r + 20
  expect count_along(tab, (355, 158), (380, 158), is_red) >= 3
}

// ## Dressing and dancing

// For dressing, the camera comes in to 118 pixels to the meter.
test "the player heaps straw on a bare figure, ties it, and snaps the twine" {
  set_time_limit(48m)
  tab = open_page(is_drawn: true)
  tab.click("New bale")
  pass_time(tab, 2s)
  expect tally(tab) == ["0", "4,000", "16.0 m", "0 of 40", "0p"]
  expect tab.attribute("Heap", "aria-pressed") == "true"
  expect count_along(tab, (390, 220), (410, 220), color => color.g > 2 * color.r) == 20
  expect count_along(tab, (150, 320), (240, 320), is_golden) >= 15

  hold_at(tab, 400, 220)
  pass_time(tab, 850ms)
  tab.pointer_up()
  pass_time(tab, 1s)
  expect tally(tab) == ["1,020", "2,980", "16.0 m", "0 of 40", "0p"]
  expect count_along(tab, (390, 220), (410, 220), is_golden) >= 15

  tab.press("2")
  begin_drag(tab, (340, 230), (520, 230))
  pass_time(tab, 1s)
  expect tab.is_visible("That's tight! Let go before it snaps.")
  expect tally(tab)[2] == "14.2 m"
  expect count_along(tab, (400, 228), (400, 248), is_red) >= 2
  expect count_along(tab, (460, 220), (460, 240), is_red) >= 2

  tab.point_at(css("canvas"), 700, 230)
  pass_time(tab, 200ms)
  expect tab.is_visible("The twine snapped, and that length is lost.")
  expect tally(tab) == ["1,020", "2,980", "14.2 m", "0 of 40", "0p"]
  expect count_along(tab, (400, 228), (400, 248), is_red) == 0

  tab.press("4")
  wait(100ms)
  expect tab.is_visible("Nothing is tied on, so the first stamps will shake it all off.")
}

test "while one finger is down, a second can't press, move or let go" {
  set_time_limit(5m)
  (tab, canvas) = (open_bare_figure(), css("canvas"))
  tab.finger_down(canvas, 700, 220)
  tab.finger_down(canvas, 400, 220, finger: 2)
  expect not is_heaping(tab)
  tab.finger_move(canvas, 400, 230, finger: 2)
  expect not is_heaping(tab)
  tab.finger_up(finger: 2)
  expect tally(tab)[0] == "0"

  tab.finger_move(canvas, 400, 220)
  expect is_heaping(tab)
  tab.finger_down(canvas, 700, 220, finger: 2)
  expect is_heaping(tab)

  // The second finger doesn't take over when the first lifts, but it can start afresh.
  tab.finger_up()
  tab.finger_move(canvas, 400, 220, finger: 2)
  expect not is_heaping(tab)
  tab.finger_up(finger: 2)
  tab.finger_down(canvas, 400, 220, finger: 2)
  expect is_heaping(tab)
}

test "a second finger on the map doesn't carry the hand away" {
  set_time_limit(5m)
  tab = open_bare_figure()
  tab.finger_down(css("canvas"), 400, 220)
  tab.finger_down(css(".trail-map [role=img]"), 60, 0, finger: 2)
  wait(200ms)
  expect is_heaping(tab)
}

test "a touch that's interrupted lets go, and the next one works" {
  set_time_limit(5m)
  (tab, canvas) = (open_bare_figure(), css("canvas"))
  tab.finger_down(canvas, 400, 220)
  expect is_heaping(tab)
  tab.cancel_touch()
  expect not is_heaping(tab)
  tab.finger_down(canvas, 400, 220)
  expect is_heaping(tab)
}

test "by keys, a new bale asks before it discards the player's work" {
  set_time_limit(5m)
  tab = open_belted_figure()
  before = tally(tab)
  expect before[0] != "0" and before[2] != "16.0 m"

  // The focus starts on declining, and the tools' keys wait for the answer.
  for key in ["escape", "enter"] {
    tab.press("n")
    expect is_asking(tab)
    tab.press("5")
    tab.press(key)
    expect not is_asking(tab)
    expect tally(tab) == before and tab.attribute("Tie", "aria-pressed") == "true"
  }

  tab.press("n")
  expect is_asking(tab)
  for key in ["tab", "enter", "n"] { tab.press(key) }
  expect not is_asking(tab)
  expect tally(tab) == ["0", "4,000", "16.0 m", "0 of 40", "0p"]
}

test "by touch, the question fits a phone, and the parade waits for the answer" {
  set_time_limit(5m)
  tab = open_belted_figure()
  tab.tap("Watch")
  wait(500ms)
  tab.tap("New bale")
  expect is_asking(tab)
  before = (tally(tab), tab.attribute(css(".trail-map circle"), "cx"))
  for (width, height) in [(568, 320), (320, 568)] {
    tab.resize(width, height)
    wait(1s)
    for part in ["dialog", "dialog button:first-of-type", "dialog button:last-of-type"] {
      box = tab.bounding_box(css(part))
      expect box.x >= 0 and box.x + box.width <= F64(width)
      expect box.y >= 0 and box.y + box.height <= F64(height)
    }
  }

  expect (tally(tab), tab.attribute(css(".trail-map circle"), "cx")) == before
  tab.tap("Keep my bear")
  expect not is_asking(tab)
  expect tab.attribute("Watch", "aria-pressed") == "true" and tally(tab)[2] == before.0[2]
  expect tab.attribute(css(".trail-map circle"), "cx") != before.1

  tab.tap("New bale")
  expect is_asking(tab)
  tab.tap("Start again")
  expect not is_asking(tab)
  expect tally(tab) == ["0", "4,000", "16.0 m", "0 of 40", "0p"]
}

test "a question in the middle of a drag lets go, and the next touch works" {
  set_time_limit(5m)
  (tab, canvas) = (open_bare_figure(), css("canvas"))
  is_finger = each(true, false)
  if is_finger { tab.finger_down(canvas, 400, 220) } else { hold_at(tab, 400, 220) }
  expect is_heaping(tab)
  tab.press("n")
  expect is_asking(tab)
  if is_finger { tab.finger_up() } else { tab.pointer_up() }
  expect is_asking(tab)
  tab.press("escape")
  expect not is_heaping(tab)
  if is_finger { tab.finger_down(canvas, 400, 220) } else { hold_at(tab, 400, 220) }
  expect is_heaping(tab)
}

test "agreeing to a new bale while the GPU is lost still opens it" {
  set_time_limit(5m)
  tab = open_belted_figure()
  tab.press("n")
  expect is_asking(tab)
  tab.lose_gpu(missing_for: 1s)
  wait(200ms)
  tab.click("Start again")
  wait(4s)
  expect tally(tab)[0] == "0"
}

test "the hand lets go when the button is released over the toolbar" {
  set_time_limit(5m)
  tab = open_bare_figure()
  hold_at(tab, 400, 220)
  expect is_heaping(tab)
  tab.point_at("Watch", 5, 5)
  tab.pointer_up()
  tab.point_at(css("canvas"), 400, 220)
  expect not is_heaping(tab)
}

test "a hand that's lifted while the GPU is lost doesn't go on heaping" {
  set_time_limit(5m)
  tab = open_bare_figure()
  hold_at(tab, 400, 220)
  expect is_heaping(tab)
  tab.lose_gpu(missing_for: 1s)
  wait(200ms)
  tab.pointer_up()
  wait(4s)
  expect not is_heaping(tab)
  hold_at(tab, 400, 220)
  expect is_heaping(tab)
}

test "the camera comes back to the bear if the pointer leaves the map while the GPU is lost" {
  set_time_limit(5m)
  tab = open_bare_figure()
  tab.point_at(css(".trail-map [role=img]"), 60, 0)
  wait(1s)
  tab.lose_gpu(missing_for: 1s)
  wait(200ms)
  tab.point_at(css("canvas"), 400, 220)
  wait(6s)
  hold_at(tab, 400, 220)
  expect is_heaping(tab)
}

test "wherever a touch began, and however it ends while the GPU is lost, nothing stays held" {
  set_time_limit(10m)
  tab = open_bare_figure()
  (target, x, y) = each(("canvas", 400.0, 220.0), (".trail-map [role=img]", 60.0, 0.0))
  tab.finger_down(css(target), x, y)
  wait(500ms)
  tab.lose_gpu(missing_for: 1s)
  wait(200ms)
  if each(true, false) { tab.finger_up() } else { tab.cancel_touch() }
  wait(5s)
  expect not is_heaping(tab)

  // The bear is in the middle of the window again, and can be touched.
  tab.finger_down(css("canvas"), 400, 220)
  expect is_heaping(tab)
}

// Round the bare trunk, the upper loop takes about 0.7 meters when it's tight, and the lower 0.6.
test "the player ties two loops, and gets back the twine of the one that's untied" {
  set_time_limit(5m)
  tab = open_bare_figure()
  tab.click("Tie")
  for y in [205, 240] { drag(tab, (380, y), (500, y)) }
  expect tally(tab)[2] == "14.7 m"
  tab.press("3")
  hold_at(tab, 400, 245)
  tab.pointer_up()
  wait(200ms)
  expect tally(tab)[2] == "15.3 m"
}

test "pointing at the end of the map shows the bonfire" {
  set_time_limit(20m)
  tab = open_page(is_drawn: true)
  tab.point_at(css(".trail-map [role=img]"), 79.8, 0)
  pass_time(tab, 2s)
  expect count_along(tab, (600, 275), (700, 275), color => color.r > 220 and color.b < 180) >= 10
}

test "the player spins the bear all the way to the bonfire, and is told what survived" {
  set_time_limit(40m)
  tab = open_page(is_drawn: true)
  hold_at(tab, 700, 200)
  pass_time(tab, 2s)
  expect count_along(tab, (620, 205), (620, 225), color => color.g > 170 and color.g > color.r + 60)
    >= 1
  expect tab.count(css(".outcome")) == 0

  pass_time(tab, 33s)
  tab.pointer_up()
  pass_time(tab, 3s)
  expect tab.texts(css(".outcome > *")) == [
    "10% survived the dance",
    "402 of 3,720 straws never fell.",
    "72 stamps and 45 spins",
    "14p A new best!",
    "0p from 0 doors and 14p from 35 lanterns.",
  ]
  expect tab.attribute(css(".trail-map circle"), "cx") == "80"

  // The belt has lost so much that it's slack, and so pale.
  expect count_along(tab, (400, 220), (400, 240), color => color.b > 170 and color.r > 170) >= 1
  expect count_along(tab, (400, 220), (400, 240), is_red) == 0
}

test "README.md's first parade goes as it says" {
  set_time_limit(20m)
  tab = open_page(width: 1100, height: 640)
  tab.press("n")
  wait(3s)
  drag(tab, (550, 320), (550, 320), time: 1s)
  wait(1s)
  expect tally(tab)[..3] == ["1,020", "2,980", "16.0 m"]

  tab.press("2")
  begin_drag(tab, (440, 320), (720, 320))
  wait(1s)
  expect tab.is_visible("That's tight! Let go before it snaps.")
  tab.pointer_up()
  expect twine_left(tab) == "14.2 m"

  tab.press("4")
  hold_at(tab, 750, 330)
  expect comes_to_say(tab, 10s, "0 of 8 stamps")
  tab.point_at(css("canvas"), 550, 200)
  expect comes_to_say(tab, 10s, "Paid 9p")

  tab.point_at(css("canvas"), 750, 330)
  expect becomes_true(60s, () => tab.count(css(".outcome")) == 1)
  expect tab.texts(css(".outcome > *")) == [
    "79% survived the dance",
    "807 of 1,020 straws never fell.",
    "80 stamps and 0 spins",
    "9p A new best!",
    "9p from 1 door and 0p from 1 lantern.",
  ]
}

test "the world outlives a GPU that's lost" {
  set_time_limit(5m)
  tab = open_page(is_drawn: true)
  tab.click("New bale")
  wait(100ms)
  tab.lose_gpu(missing_for: 1s)
  pass_time(tab, 4s)
  expect tally(tab)[..2] == ["0", "4,000"]
  expect count_along(tab, (150, 320), (240, 320), is_golden) >= 15
}

// ## The window

test "the tools and the tally fit a phone" {
  set_time_limit(5m)
  tab = open_page(is_drawn: true)
  tab.resize(360, 740)
  for part in [css(".toolbar"), css(".tally"), css(".trail-map")] {
    box = tab.bounding_box(part)
    expect box.x >= 0 and box.x + box.width <= 360
  }
}

test "whatever the window's shape, the tally and a figure's progress are tidy and clear of the bear" {
  set_time_limit(10m)
  tab = open_page()
  expect tally(tab)[0].starts_with("3,7")
  expect comes_to_say(tab, 10s, "2 of 8 stamps")
  tab.press("4")
  wait(100ms)
  for (width, height) in windows {
    tab.resize(width, height)
    expect_tidy(tab, width, height)
    expect [".tally", ".doorstep"].all(part => is_clear_of_bear(tab, part))
  }

  tab.press("n")
  wait(100ms)
  expect tally(tab)[1..3] == ["4,000", "16.0 m"]
  for (width, height) in windows {
    tab.resize(width, height)
    expect_tidy(tab, width, height)
  }
}

test "whatever the window's shape, the score is in it and doesn't hide the bear" {
  set_time_limit(20m)
  tab = open_page()
  tab.store(:local, "best", `{"pence":248}`)
  wait(52s)

  // These are as wide as the figures get.
  expect tally(tab)[3..] == ["36 of 40", "102p"]
  expect tab.texts(css(".outcome > *")) == [
    "10% survived the dance",
    "403 of 3,720 straws never fell.",
    "107 stamps and 34 spins",
    "102p Best 248p",
    "88p from 5 doors and 14p from 36 lanterns.",
  ]

  for (width, height) in windows {
    tab.resize(width, height)
    expect_tidy(tab, width, height)
    expect is_clear_of_bear(tab, ".outcome")

    // Even before the camera draws back, the bear's body and mask are clear. The body is about 90
    // centimeters wide, and the mask is under 2 meters up.
    box = tab.bounding_box(css(".outcome"))
    (body_x, mask_y) = pixel_of(tab, closest_parade_camera(tab), vec2(-0.45, -2))
    expect box.x + box.width < body_x or box.y + box.height < mask_y
  }
}

// At the far side of the street, the hat would otherwise reach 85 pixels from the top.
test "in a short window, the camera draws back to keep the bear below the header" {
  set_time_limit(10m)
  tab = open_page(width: 320, height: 480)
  hold_at(tab, 160, 185)
  wait(2s)
  tab.pointer_up()
  pass_time(tab, 2s)
  bottom = tab.bounding_box(css("header")).height.to_int_clamped()
  expect count_along(tab, (145, bottom), (175, bottom), is_golden) == 0
  expect count_along(tab, (145, bottom + 45), (175, bottom + 45), is_golden) >= 5
}

test "on a small phone, a shin's loop is clear of the hint and the tools, and a touch unties it" {
  set_time_limit(20m)
  (width, height) = each((700, 340), (480, 320), (320, 480))
  tab = open_on_near_side(width, height)
  expect tally(tab)[2] == "3.0 m"

  // That's the lowest twine in the picture, on the leg that's to the left.
  var x = width / 2 - 14, y = height - 1
  while not is_red(tab.color_at(css("canvas"), F64(x), F64(y))) { y -= 1 }
  expect tab.bounding_boxes(css(".hint, .toolbar, .undo")).all(box => box.y > F64(y))

  tab.set_gpu_drawing(false)
  touch_at(tab, x, y)
  expect twine_left(tab) == "3.9 m" and tab.attribute("Untie", "aria-pressed") == "true"
}

// ## The doors

test "a doorway is lit, and its doorstep shows on the snow for a meter to each side" {
  set_time_limit(5m)
  (tab, canvas) = (open_page(is_drawn: true), css("canvas"))
  tab.press("4")
  tab.point_at(css(".trail-map [role=img]"), 27.5, 0)
  pass_time(tab, 3s)
  expect count_along(tab, (380, 120), (420, 120), is_golden) == 20
  for y in [312.0, 354.0, 396.0] {
    for (inside, outside) in [(310.0, 290.0), (490.0, 510.0)] {
      expect tab.color_at(canvas, inside, y).r > tab.color_at(canvas, outside, y).r + 15
    }
  }
}

test "the page counts a figure's stamps, and then shows the door's gift, until a new bale" {
  set_time_limit(10m)
  tab = open_page()
  expect tab.count(css(".doorstep")) == 0 and doors_on_map(tab) == (0, 5)
  expect tab.texts(css(".tally dt"))[4] == "Purse"
  expect comes_to_say(tab, 10s, "7 of 8 stamps") and tally(tab)[4] == "0p"
  expect comes_to_say(tab, 1s, "Paid 35p")
  expect tally(tab)[0].starts_with("3,5") and tally(tab)[4] == "35p"
  expect doors_on_map(tab) == (1, 4)
  expect tab.name_of(css(".trail-map [role=img]"))
    .ends_with("The doors: paid, waiting, waiting, waiting, waiting.")

  tab.click("New bale")
  wait(200ms)
  expect tally(tab)[4] == "0p" and doors_on_map(tab) == (0, 5)
}

test "held just below the tally, the bear dances the second door's spins in five seconds" {
  set_time_limit(10m)
  (width, height) = each((1100, 640), (360, 700))
  tab = open_page(width: width, height: height)
  expect comes_to_say(tab, 20s, "0 of 3 spins")
  tab.press("4")
  wait(1s)
  expect tab.texts(css(".doorstep")) == ["0 of 3 spins"]

  box = tab.bounding_box(css(".tally"))
  tab.point_at(css("canvas"), F64(width / 2), box.y + box.height + 2.0)
  tab.pointer_down()
  expect comes_to_say(tab, 3s, "2 of 3 spins")
  wait(2s)
  expect doors_on_map(tab) == (2, 3) and tab.has_text(css(".doorstep"), "Paid")
}

// ## The best

test "the best is kept over a reload, and only a larger purse is a new one" {
  set_time_limit(30m)
  tab = open_page()
  reload_with(tab, `{"pence":13}`)
  expect spin_to_bonfire(tab) == "14p A new best!"
  reload_with(tab, none)
  expect spin_to_bonfire(tab) == "14p Best 14p"

  // Another tab's best is taken in, but only if it's larger.
  for pence in [192, 3] {
    tab.store(:local, "best", "\{\"pence\":{pence}}")
    wait(200ms)
    expect tab.texts(css(".outcome .total")) == ["14p Best 192p"]
  }
}

test "a saved best of 360p, the most that a parade can earn, is still read" {
  set_time_limit(20m)
  tab = open_page()
  reload_with(tab, `{"pence":360}`)
  expect spin_to_bonfire(tab) == "14p Best 360p"
}

test "with nonsense saved and no room to save, play goes on, and a new best outlasts a new bale" {
  set_time_limit(30m)
  tab = open_page()
  for nonsense in ["straw", `{"pence":-5}`, `{"pence":"9"}`, `{"pence":361}`] {
    reload_with(tab, nonsense)
    expect tally(tab)[4] == "0p"
  }

  tab.set_storage_full(true)
  expect spin_to_bonfire(tab) == "14p A new best!"
  expect tab.is_visible("Your best couldn't be saved, so it will only last until a reload.")
  tab.click("New bale")
  tab.click("Dance")
  expect spin_to_bonfire(tab) == "0p Best 14p"
}

// ## Undo

test "the button puts back the villagers' waist loop, and then there's nothing to take back" {
  set_time_limit(5m)
  tab = open_page(width: 1100, height: 640)
  tab.click("Untie")
  wait(2s)
  expect twine_left(tab) == "3.0 m" and tab.is_disabled("Undo")
  touch_at(tab, 550, 342)
  touch_at(tab, 800, 120)
  expect twine_left(tab) == "5.0 m"

  tab.click("Undo")
  expect twine_left(tab) == "3.0 m" and tab.is_disabled("Undo")
  tab.press("z")
  expect twine_left(tab) == "3.0 m" and tab.attribute("Untie", "aria-pressed") == "true"

  // The keys still work, though the button that had the focus is disabled.
  tab.press("n")
  expect is_asking(tab)
}

test "Z waits for the answer about a new bale, and keeping the bear loses nothing" {
  set_time_limit(5m)
  tab = open_belted_figure()
  before = tally(tab)
  tab.click("New bale")
  expect is_asking(tab)
  tab.press("z")
  expect is_asking(tab)
  tab.click("Keep my bear")
  expect not is_asking(tab) and tally(tab) == before and before[2] != "16.0 m"

  tab.press("z")
  expect twine_left(tab) == "16.0 m" and tally(tab)[0] == before[0]
}

test "Z does nothing in the middle of a pull, and holding it down takes back just one loop" {
  set_time_limit(5m)
  tab = open_belted_figure()
  belted = twine_left(tab)
  begin_drag(tab, (380, 200), (420, 200))
  slack = twine_left(tab)
  tab.press("z")
  expect twine_left(tab) == slack and slack != belted and tab.is_disabled("Undo")
  tab.point_at(css("canvas"), 510, 200)
  wait(500ms)
  expect tab.is_visible("That's tight! Let go before it snaps.")
  tab.pointer_up()
  expect twine_left(tab) > slack

  tab.key_down("z")
  for _ in 0..3 { tab.key_repeat("z") }
  expect twine_left(tab) == belted and not tab.is_disabled("Undo")
}

test "the Undo after a snap says that it can't be taken back, and leaves the belt on" {
  set_time_limit(5m)
  tab = open_belted_figure()
  belted = twine_left(tab)
  snap_new_loop(tab)
  snapped = twine_left(tab)
  expect snapped < belted and not tab.is_visible("A snap can't be taken back.")

  tab.click("Undo")
  expect twine_left(tab) == snapped and tab.is_visible("A snap can't be taken back.")
  tab.click("Undo")
  expect twine_left(tab) > snapped and tab.is_disabled("Undo")
}

test "whatever the window, Undo is easy to touch, and takes a loop off and does nothing else" {
  set_time_limit(10m)
  (width, height) = each((320, 640), (700, 340), (1100, 640))
  (tab, canvas) = (open_bare_figure(width: width, height: height), css("canvas"))
  var bare = World()
  bare.apply(:new_bale)
  camera = settled_camera(tab, bare)
  (left, belly) = pixel_of(tab, camera, vec2(-0.5, -1.05))
  (right, _) = pixel_of(tab, camera, vec2(0.5, -1.05))
  tab.finger_down(canvas, (left + right) / 2, belly)
  wait(300ms)
  tab.finger_up()
  tab.tap("Tie")
  wait(100ms)
  before = tally(tab)
  tab.finger_down(canvas, left, belly)
  tab.finger_move(canvas, right, belly)
  wait(500ms)
  tab.finger_up()
  expect twine_left(tab) != "16.0 m" and before[0] != "0"
  expect_tidy(tab, width, height)

  // A touch that got through to the canvas would lead the bear. The second finds Undo disabled.
  tab.tap("Dance")
  for _ in 0..2 {
    tab.finger_down(css(".undo"), 24, 22)
    wait(300ms)
    tab.finger_up()
    wait(300ms)
    expect tally(tab) == before and tab.attribute(css(".trail-map circle"), "cx") == "0"
    expect tab.is_disabled("Undo") and tab.attribute("Dance", "aria-pressed") == "true"
  }
}

test "whatever the window's shape, Undo is large enough, and clear of the bear's loops and a toast" {
  set_time_limit(10m)

  // The view for Tie depends on which side of the street the bear is on.
  worlds = [F32(1), 0, -1].map(side => {
    var world = World()
    cross_street(edit world, side)
    world.apply(:choose(:tie))
    run(edit world, 2)
    world
  })

  tab = open_belted_figure()
  snap_new_loop(tab)
  expect tab.is_visible("The twine snapped, and that length is lost.")
  for (width, height) in windows + [(480, 320)] {
    tab.resize(width, height)
    box = tab.bounding_box("Undo")
    expect box.width >= 44 and box.height >= 44
    expect not box.overlaps(tab.bounding_box(css(".toasts")))

    // The legs' loops reach about half a meter to the side. The arms' reach twice as far, but are
    // well above the ground, even on the near side of the street.
    corner = vec2(F32(box.x) / F32(width), F32(box.y) / F32(height))
    for world in worlds {
      place = settled_camera(tab, world).from_window(corner)
      (beside, above) = (place.x - world.bear.dancer.at.x, -place.y)
      expect beside > 1.1 or (beside > 0.6 and above < 0.3)
    }
  }
}
