// The player: their tool and hand, whether the bear is theirs, and what they've yet to be told.
import shading { Vec2 }
import ../camera { Camera }
import ../motion/bear { Bear }
import ../street
import ./hand { Hand, Mishap, Tool }
import ./lead

// `pointer` is a place in the window, so a hand that's held still moves along with the camera.
// `has_dressed` is whether they've heaped, tied, pulled or untied anything on this bear, and
// `has_led` whether they've led it. The page `must_ask` them before it takes a new bale.
pub type Player {
  pub readonly tool: Tool = :watch,
  pub readonly hand: Hand = Hand(),
  pub readonly has_dressed: Bool = false,
  pub readonly has_led: Bool = false,
  pub readonly mishaps: List<Mishap> = [],
  pub readonly must_ask: Bool = false,
  pointer: Vec2 = Vec2.zero(),
}
  // The villagers and the player never have their hands on the bear at once.
  claim @tool is not :watch or @hand.grasp is :open
  // There's only anything to take back on a bear that the player has worked on, and still has.
  claim @hand.history.entries.is_empty() or (@has_dressed and @tool is not :watch)

pub fn Player.new() -> Player { Player {} }

pub fn Player.owns_bear(self) -> Bool { @has_dressed or @has_led }

pub fn Player.choose(edit self, tool: Tool) {
  @hand.release()
  if tool is :watch { @hand.forget() }
  @tool = tool
}

// The next bear isn't theirs until they do something with it.
pub fn Player.start_over(edit self) {
  @hand.release()
  @hand.forget()
  (@has_dressed, @has_led) = (false, false)
}

// ## The hand

pub fn Player.point(edit self, place: Vec2, camera: Camera) {
  (@pointer, @hand.at) = (place, camera.from_window(place))
}

pub fn Player.press(edit self, edit bear: Bear) {
  if changes_outfit(edit bear, (edit it) => @hand.press(@tool, edit it)) { @has_dressed = true }
}

// A flick can begin and end between two steps, and should still count.
pub fn Player.release(edit self, edit bear: Bear, camera: Camera) {
  proved require hand.holds_real_loop(@hand, bear)

  @use_hand(edit bear, camera)
  @hand.release()
}

pub fn Player.step(edit self, edit bear: Bear, camera: Camera) {
  proved require hand.holds_real_loop(@hand, bear)

  @use_hand(edit bear, camera)
  if @hand.grasp is :leading { @has_led = true }
}

fn Player.use_hand(edit self, edit bear: Bear, camera: Camera) {
  proved require hand.holds_real_loop(@hand, bear)
  claim @has_dressed == (old @has_dressed or is_dressed_differently(old bear, bear))
  claim identical(bear.dancer, old bear.dancer)
  claim identical(self, Player {
    ..old self,
    hand: @hand,
    mishaps: @mishaps,
    has_dressed: @has_dressed,
  })

  claim (@hand.grasp is :leading) == (old @hand.grasp is :leading)
  claim if old @hand.grasp is :open | :leading { identical(bear, old bear) }

  @hand.at = camera.from_window(@pointer)
  has_changed = changes_outfit(edit bear, (edit it) => {
    if @hand.step(edit it) is some(mishap) { @mishaps.push(mishap) }
  })

  if has_changed { @has_dressed = true }
}

// The hand takes no straw off, so the count tells whether its `work` has moved any.
fn changes_outfit(edit bear: Bear, work: fn(edit Bear)) -> Bool {
  (worn, twine) = (bear.costume.worn, bear.costume.twine)
  work(edit bear)
  bear.costume.worn != worn or bear.costume.twine != twine
}

pub spec fn is_dressed_differently(before: Bear, after: Bear) -> Bool {
  after.costume.seats != before.costume.seats or after.costume.twine != before.costume.twine
}

// How the player is tugging the bear, with their pointer over this camera's view.
pub fn Player.tug(self, bear: Bear, camera: Camera) -> Vec2 {
  if @hand.grasp is not :leading { return Vec2.zero() }
  lead.tug(camera.from_window(@pointer), street.project(bear.waist()), camera.size().x)
}

// ## Undo

// Whether Undo can be pressed, even if it would only meet a snap.
pub fn Player.can_undo(self, bear: Bear) -> Bool {
  not (@hand.is_down or @must_ask) and @hand.history.can_go_back(bear.costume.twine)
}

pub fn Player.undo(edit self, edit bear: Bear) {
  if @can_undo(bear) and @hand.undo(edit bear) is some(mishap) { @mishaps.push(mishap) }
}

pub spec fn differ_only_in_hand_and_mishaps(before: Player, after: Player) -> Bool {
  identical(after, Player { ..before, hand: after.hand, mishaps: after.mishaps })
}

// ## What the page has to say

// The question lets go of any drag.
pub fn Player.ask_about_bale(edit self) {
  @hand.release()
  @must_ask = true
}

pub fn Player.take_question(edit self) -> Bool { replace(edit @must_ask, false) }

pub fn Player.take_mishaps(edit self) -> List<Mishap> { replace(edit @mishaps, []) }
