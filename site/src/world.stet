// Everything that moves. It has nothing on the GPU, so it outlives one that's lost.
import shading { Vec2, vec2 }
import ./camera { Camera }
import ./motion/bear { Bear }
import ./motion/bundle
import ./play/contest { Contest }
import ./play/crowd { Crowd }
import ./play/dresser { Dresser }
import ./play/hand { Hand, Mishap, Tool }
import ./play/history
import ./play/lead
import ./play/parade { Parade }
import ./play/show { Show }
import ./rules/bale { Count }
import ./rules/door { Door }
import ./rules/purse
import ./rules/score
import ./rules/twine { Loop, Twine }
import ./street

// The window shows this many meters from top to bottom.
const parade_view: F32 = 4.6
const dressing_view: F32 = 3.9

// The straw on the bear's hat reaches this high, at the top of a hop.
const bear_height: F32 = 2.5

// While the bear is dressed, there's this much of the picture between it and the footer.
const foot_room: F32 = 0.05

// A place runs from (0, 0) to (1, 1) across the window. `want_bale` is a `new_bale`, unless the
// player has to be asked first.
pub type Input =
  | point(Vec2)
  | press
  | release
  | choose(Tool)
  | undo
  | want_bale
  | new_bale
  | look_at(F32?)

// `pointer` is a place in the window, so a hand that's held still moves along with the camera.
// The show only goes on while the tool is `watch`. `darkness` fades the picture between parades.
// `has_dressed` is whether the player has heaped, tied, pulled or untied anything on this bear, and
// `has_led` whether they've led it. The `escort` is where the camera would be if it never looked
// away from the bear, or made room for the tools.
pub type World {
  pub readonly bear: Bear,
  pub readonly hand: Hand = Hand(),
  pub readonly tool: Tool = :watch,
  pub readonly show: Show = Show(:dancing),
  pub readonly parade: Parade = Parade(),
  pub readonly crowd: Crowd = Crowd(),
  pub readonly darkness: F32 = 0,
  pub readonly time: F64 = 0,
  pub readonly contest: Contest = Contest(),
  pub camera: Camera = Camera { height: parade_view },
  escort: Camera = Camera { height: parade_view },
  pointer: Vec2 = Vec2.zero(),
  gaze: F32? = none,
  bales_opened: u32 = 1,
  has_dressed: Bool = false,
  has_led: Bool = false,
  mishaps: List<Mishap> = [],
  must_ask: Bool = false,
}
  claim hand.holds_real_loop(@hand, @bear)
  // The villagers and the player never have their hands on the bear at once.
  claim @tool is not :watch or @hand.grasp is :open
  // The villagers only ever dress a bear of their own.
  claim not (@tool is :watch and @show.act is :dressing(_) and (@has_dressed or @has_led))
  // There's only anything to take back on a bear that the player has worked on, and still has.
  claim @hand.history.changes.is_empty() or (@has_dressed and @tool is not :watch)
  // A straw that's off the bear never counts as having survived.
  claim every id, fate in @parade.score.fates {
    fate is not :kept or @bear.costume.seats[id] is not none
  }
  // Nor can a door pay for it in the figure that's under way.
  claim purse.counts_only_worn(@parade.purse, @bear.costume)
  claim every method { @contest.best >= old @contest.best }

pub fn World.new() -> World { World { bear: dresser.dressed_bear(1) } }

fn World.is_players_bear(self) -> Bool { @has_dressed or @has_led }

pub fn World.can_undo(self) -> Bool {
  not (@hand.is_down or @must_ask) and @hand.history.can_undo(@bear.costume.twine)
}

// Returns what has gone wrong since it was last asked.
pub fn World.take_mishaps(edit self) -> List<Mishap> { replace(edit @mishaps, []) }

// Returns whether a new bale has been held back since the last call, until the player agrees to it.
pub fn World.take_question(edit self) -> Bool { replace(edit @must_ask, false) }

// Takes in a best that was saved by an earlier visit, or by another tab.
pub fn World.recall_best(edit self, saved: Size) {
  claim identical(self, World { ..old self, contest: @contest })
  claim @contest.best == max(old @contest.best, saved)
  claim @contest.was_helped == old @contest.was_helped
  claim @contest.has_set_best == old @contest.has_set_best

  @contest.recall(saved)
}

pub fn World.apply(edit self, input: Input) {
  // A costume that the player has worked on, and that has no score yet, only goes if they agree.
  spec is_held_back = input is :want_bale and old @has_dressed and old @parade.verdict is none
  spec opens_bale = input is :want_bale | :new_bale and not is_held_back
  claim (@bales_opened != old @bales_opened) == opens_bale
  claim @must_ask == (old @must_ask or is_held_back)
  claim if is_held_back { identical(@bear, old @bear) and @tool == old @tool }

  // Short of taking a new bale, nothing that the player does takes a straw off the bear.
  claim opens_bale or hand.keeps_straws_on(old @bear, @bear)

  // Nor does it wipe the trail, the score or the lanterns.
  claim if not opens_bale {
    hand.keeps_trail(old @bear, @bear)
      and identical(@parade, old @parade)
      and identical(@crowd, old @crowd)
  }

  // A new bale empties the purse and reopens the doors, but keeps the best.
  claim @contest.best == old @contest.best
  claim if opens_bale {
    @parade.purse.total() == 0
      and every door: Door { @parade.purse.is_asking(door) }
      and not (@contest.was_helped or @contest.has_set_best)
  } else {
    identical(@contest, old @contest)
  }

  // The twine only changes in the player's hand, or when there's a new bale.
  claim @bear.costume.twine == old @bear.costume.twine or match input {
    :point(_) | :look_at(_) | :choose(_) => false
    :press => old @tool is :untie
    :release => old @hand.grasp is :drawing(_) | :hauling(_)
    :undo => old @can_undo()
    :want_bale | :new_bale => opens_bale
  }

  // Undo takes back the latest change that it can, unless there's a drag or a question under way.
  claim if input is :undo {
    if not (old @hand.is_down or old @must_ask)
        and (old @hand.history).can_undo(old @bear.costume.twine) {
      history.went_back(old @hand.history, old @bear.costume.twine, @hand.history, @bear.costume)
    } else {
      identical(self, old self)
    }
  }

  // It moves no straw, wins back no snapped twine, and changes at most one loop and nothing else.
  claim if input is :undo {
    identical(self, World { ..old self, bear: @bear, hand: @hand, mishaps: @mishaps })
      and @bear.costume.seats == old @bear.costume.seats
      and @bear.costume.twine.snapped == old @bear.costume.twine.snapped
      and differ_by_one_loop(old @bear.costume.twine.loops, @bear.costume.twine.loops)
  }

  // The Undo that meets a snap changes nothing on the bear, and no other says anything.
  claim if input is :undo and old @can_undo() {
    if (old @hand.history.changes)[@hand.history.changes.size].deed is :snapped {
      identical(@bear, old @bear) and @mishaps == old @mishaps + [:snap_stays]
    } else {
      @mishaps == old @mishaps
    }
  }

  // Watch and a new bale leave nothing to take back, and the map and the other tools lose nothing.
  claim if opens_bale or input is :choose(:watch) {
    @hand.history.changes.is_empty()
  } else {
    input is :press | :release | :undo or @hand.history == old @hand.history
  }

  // Any change to the straw or the twine makes the bear the player's, and it stays theirs.
  claim if not opens_bale {
    @has_dressed == (old @has_dressed or is_dressed_differently(old @bear, @bear))
      and @has_led == old @has_led
  }

  // The villagers finish dressing a bear that the player left alone, and dance any other as it is.
  claim if input is :choose(:watch) and old @tool is not :watch {
    if old @show.act is :dressing(_) and not @is_players_bear() {
      identical(@show, old @show)
    } else {
      @show.act is :dancing
    }
  }

  match input {
    :point(place) => (@pointer, @hand.at) = (place, @camera.from_window(place))
    :press => {
      if @tool is :watch {
        @tool = if @show.act is :dressing(_) { :heap } else { :dance }
      }

      before = outfit_of(@bear)
      @hand.press(@tool, edit @bear)
      if outfit_of(@bear) != before { @has_dressed = true }
    }
    :release => {
      // A flick can begin and end between two steps, and should still count.
      @use_hand()
      @hand.release()
    }
    :look_at(x) => @gaze = x
    :choose(tool) => @choose(tool)
    :undo => if @can_undo() and @hand.undo(edit @bear) is some(mishap) { @mishaps.push(mishap) }
    :want_bale if @has_dressed and @parade.verdict is none => {
      @hand.release()
      @must_ask = true
    }
    :want_bale | :new_bale => {
      @start_over()
      @choose(:heap)
    }
  }
}

spec fn differ_by_one_loop(before: [Loop], after: [Loop]) -> Bool {
  before == after
    or (any index in 0..after.size { after.without(index) == before })
    or any index in 0..before.size {
      after == before.without(index)
        or (after.size == before.size and after.without(index) == before.without(index))
    }
}

spec fn is_dressed_differently(before: Bear, after: Bear) -> Bool {
  after.costume.seats != before.costume.seats or after.costume.twine != before.costume.twine
}

// The hand takes no straw off, so this changes whenever it does anything to the costume.
fn outfit_of(wearer: Bear) -> (Count, Twine) { (wearer.costume.worn, wearer.costume.twine) }

fn World.choose(edit self, tool: Tool) {
  @hand.release()
  if tool == @tool { return }
  if tool is :watch { @hand.forget() }
  if tool is :watch and (@is_players_bear() or @show.act is not :dressing(_)) {
    @show = Show(:dancing)
  }

  @tool = tool
}

fn World.start_over(edit self) {
  @hand.release()
  @hand.forget()
  @bales_opened += 1
  (@bear, @parade, @crowd) = (Bear(), Parade(), Crowd())
  (@has_dressed, @has_led) = (false, false)
  @contest.start_over()
  @show = Show(:dressing(Dresser(@bales_opened)))
  (@camera.x, @escort.x, @darkness) = (0, 0, 1)
}

pub fn World.step(edit self) {
  // The camera never draws twine for the player, or pulls on it.
  claim if @hand.grasp is :drawing(_) | :hauling(_) { identical(@camera, old @camera) }

  // A straw joins the count just when the bear is led in it, by the player or the villagers. This
  // leaves out the one step in which they both finish dressing it and set off.
  claim every id, before in old @parade.score.fates {
    is_danced = @tool is :watch and @show.act is :dancing
    is_led = is_danced or old @hand.grasp is :leading
    is_led_in = is_led and (old @bear.costume.seats)[id] is not none
    is_worn = @bear.costume.seats[id] is not none
    if @bales_opened == old @bales_opened and not (is_danced and old @show.act is :dressing(_)) {
      @parade.score.fates[id] == score.fate_after(before, is_led_in, is_worn)
    }
  }

  // Nothing but a new bale wins back a straw that was lost.
  claim every id, before in old @parade.score.fates {
    if before is :lost and @bales_opened == old @bales_opened { @parade.score.fates[id] is :lost }
  }

  // The villagers never discard a bear that's the player's, or its trail, score or lanterns.
  claim if old @is_players_bear() {
    @is_players_bear()
      and @bales_opened == old @bales_opened
      and (old @parade.verdict is none or @parade.verdict == old @parade.verdict)
      and @crowd.following >= old @crowd.following
      and (@tool is not :watch or bear.keeps_fallen_straw(old @bear, @bear))
  }

  // Leading the bear makes it the player's, as does putting straw on it or using any twine.
  claim if @tool is not :watch {
    @has_led == (old @has_led or old @hand.grasp is :leading)
      and (@has_dressed or @bear.costume.twine.spare == old @bear.costume.twine.spare)
      and (@has_dressed or @bear.costume.twine.loops.size == old @bear.costume.twine.loops.size)
      and every id, place in old @bear.costume.seats {
        @has_dressed or place is not none or @bear.costume.seats[id] is none
      }
  }

  // Nobody pays twice, and no door pays for a straw that was off the bear during its figure.
  claim if @bales_opened == old @bales_opened {
    purse.keeps_payments(old @parade.purse, @parade.purse)
      and purse.pays_for_no_fallen_straw(old @parade.purse, @bear.costume, @parade.purse)
      and (old @parade.verdict is not none or parade.has_followers_gift(@parade, @crowd.following))
      and judges_best(old self, self)
  }

  // The villagers never set the best, and once they've had a bear at 4 meters, nor does the player.
  claim if @tool is :watch or old @contest.was_helped { @contest.best == old @contest.best }

  @time += street.step_seconds
  @darkness = max(@darkness - 2 * street.step_seconds, 0)
  @use_hand()
  if @hand.grasp is :leading { @has_led = true }
  if @tool is :watch { @run_show() }

  (was_open, was_at) = (@parade.verdict is none, @bear.dancer.at.x)
  @move_parade()
  if @tool is :watch { @contest.note_help(was_at, @bear.dancer.at.x) }
  if was_open and @parade.verdict is not none { @contest.judge(@parade.purse.total()) }
  @move_camera()
}

// The best goes up just when a larger purse is closed, unless the villagers have helped.
spec fn judges_best(before: World, after: World) -> Bool {
  is_helped = after.tool is :watch and (before.bear.dancer.at.x >= 4 or after.bear.dancer.at.x >= 4)
  is_closed = before.parade.verdict is none and after.parade.verdict is not none
  (was, now, pence) = (before.contest, after.contest, after.parade.purse.total())
  is_beaten = is_closed and not now.was_helped and pence > was.best
  now.was_helped == (was.was_helped or is_helped)
    and now.has_set_best == (was.has_set_best or is_beaten)
    and now.best == if is_beaten { pence } else { was.best }
}

// The bear takes a step, the crowd answers it, and the record takes in both.
fn World.move_parade(edit self) {
  claim every id, before in old @parade.score.fates {
    is_led_in = old @is_bear_led() and (old @bear.costume.seats)[id] is not none
    is_worn = @bear.costume.seats[id] is not none
    @parade.score.fates[id] == score.fate_after(before, is_led_in, is_worn)
  }

  claim bear.keeps_fallen_straw(old @bear, @bear)
  claim purse.keeps_payments(old @parade.purse, @parade.purse)
  claim purse.pays_for_no_fallen_straw(old @parade.purse, @bear.costume, @parade.purse)
  claim old @parade.verdict is not none or parade.has_followers_gift(@parade, @crowd.following)

  if @is_bear_led() { @parade.note_costume(@bear) }
  stamp = @bear.step(@tug())
  @crowd.step(@bear)
  @parade.note(@bear, stamp, @crowd.following)
}

fn World.run_show(edit self) {
  proved require @tool is :watch
  claim if @bales_opened == old @bales_opened {
    identical(@parade, old @parade)
      and identical(@contest, old @contest)
      and identical(@bear.dancer, old @bear.dancer)
      and hand.keeps_straws_on(old @bear, @bear)
      and (old @show.act is :dressing(_) or identical(@bear, old @bear))
  }

  claim @contest.best == old @contest.best
  claim if old @is_players_bear() { identical(self, World { ..old self, show: @show }) }

  @show.step(edit @bear)
  if @is_players_bear() { return }

  @darkness = max(@darkness, @show.ending())
  if @show.ending() == 1 { @start_over() }
}

fn World.use_hand(edit self) {
  claim @has_dressed == (old @has_dressed or is_dressed_differently(old @bear, @bear))
  claim identical(@bear.dancer, old @bear.dancer)
  claim identical(self, World {
    ..old self,
    bear: @bear,
    hand: @hand,
    mishaps: @mishaps,
    has_dressed: @has_dressed,
  })

  claim (@hand.grasp is :leading) == (old @hand.grasp is :leading)
  claim if old @hand.grasp is :open | :leading { identical(@bear, old @bear) }

  @hand.at = @camera.from_window(@pointer)
  before = outfit_of(@bear)
  if @hand.step(edit @bear) is some(mishap) { @mishaps.push(mishap) }
  if outfit_of(@bear) != before { @has_dressed = true }
}

fn World.is_bear_led(self) -> Bool {
  if @tool is :watch { @show.act is :dancing } else { @hand.grasp is :leading }
}

fn World.tug(self) -> Vec2 {
  if @tool is :watch { return @show.tug(@bear, @parade.purse.asker()) }
  if @hand.grasp is not :leading { return Vec2.zero() }

  // The drag goes by its place in the window, even if the view is still on its way back.
  view = @escort_in_window()
  lead.tug(view.from_window(@pointer), street.project(@bear.waist()), view.size().x)
}

// The page only tells the real camera about the window.
fn World.escort_in_window(self) -> Camera {
  Camera { ..@escort, aspect: @camera.aspect, covered: @camera.covered }
}

// The camera carries the hand with it, so it holds still for twine, and the map has to wait until
// the hand is open.
fn World.move_camera(edit self) {
  claim identical(self, World { ..old self, camera: @camera, escort: @escort })
  claim if @hand.grasp is :drawing(_) | :hauling(_) { identical(@camera, old @camera) }

  if @hand.grasp is :drawing(_) | :hauling(_) { return }

  pointed_at = if @hand.grasp is :open { @gaze } else { none }
  shown = if @tool is :watch { @show.gaze() } else { none }
  x = pointed_at else shown else @bear.dancer.at.x
  @escort.glide_to(@bear.dancer.at.x, @view_height())
  if @tool is :dance | :watch { return @camera.glide_to(x, @view_height()) }

  top = street.project(@bear.dancer.at).y - bear_height
  @camera.glide_to_fit(x, @view_height(), top, lowest_of(@bear) + foot_room)
}

// How far down the picture the bear reaches. A slack loop can hang below its feet.
fn lowest_of(wearer: Bear) -> F32 {
  var lowest = street.project(wearer.dancer.at).y
  for cord in wearer.costume.twine.loops {
    for place in bundle.ring(cord, wearer.bone(cord.limb)) {
      lowest = max(lowest, street.project(place).y)
    }
  }

  lowest
}

// The camera draws back if the tally or the card would hide the bear. In a parade it leaves room
// for the far side of the street, so that it doesn't zoom as the bear crosses.
fn World.view_height(self) -> F32 {
  is_parading = @tool is :dance | :watch
  z = if is_parading { -street.half_width } else { @bear.dancer.at.z }
  clear = @escort_in_window().height_to_show(bear_height - z * street.foreshortening)
  max(if is_parading { parade_view } else { dressing_view }, clear)
}
