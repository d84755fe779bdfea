// Everything that moves, and what happens in one step. It has nothing on the GPU, so it outlives
// one that's lost.
import shading { Vec2 }
import ./camera { Camera, Window }
import ./motion/bear { Bear }
import ./play/cameras { Cameras }
import ./play/contest { Contest }
import ./play/crowd { Crowd }
import ./play/dresser { Dresser }
import ./play/hand { Mishap, Tool }
import ./play/history
import ./play/parade { Parade }
import ./play/player { Player, is_dressed_differently }
import ./play/show { Show }
import ./rules/door { Door }
import ./rules/purse
import ./rules/score
import ./rules/twine { Loop }
import ./street

part input

// The villagers' `show` only goes on while the player's tool is `watch`. `darkness` fades the
// picture between parades.
pub type World {
  pub readonly bear: Bear,
  pub readonly player: Player = Player(),
  pub readonly show: Show = Show(:dancing),
  pub readonly parade: Parade = Parade(),
  pub readonly crowd: Crowd = Crowd(),
  pub readonly contest: Contest = Contest(),
  cameras: Cameras = Cameras(),
  pub readonly darkness: F32 = 0,
  pub readonly time: F64 = 0,
  bales_opened: u32 = 1,
}
  claim hand.holds_real_loop(@player.hand, @bear)
  // The villagers only ever dress a bear of their own.
  claim if @player.tool is :watch and @show.act is :dressing(_) {
    not (@player.has_dressed or @player.has_led)
  }
  // A straw that's off the bear never counts as having survived.
  claim every id, fate in @parade.score.fates {
    fate is not :kept or @bear.costume.seats[id] is not none
  }
  // Nor can a door pay for it in the figure that's under way.
  claim purse.counts_only_worn(@parade.purse, @bear.costume)
  claim every method { @contest.best >= old @contest.best }

pub fn World.new() -> World { World { bear: dresser.dressed_bear(1) } }

pub fn World.camera(self) -> Camera { @cameras.main() }

pub fn World.step(edit self) {
  // The camera never draws twine for the player, or pulls on it.
  claim if @player.hand.grasp is :drawing(_) | :hauling(_) { identical(@cameras, old @cameras) }

  // A straw joins the count just when the bear is led in it, by the player or the villagers. This
  // leaves out the one step in which they both finish dressing it and set off.
  claim every id, before in old @parade.score.fates {
    is_danced = @player.tool is :watch and @show.act is :dancing
    is_led = is_danced or old @player.hand.grasp is :leading
    is_led_in = is_led and (old @bear.costume.seats)[id] is not none
    is_worn = @bear.costume.seats[id] is not none
    if @bales_opened == old @bales_opened and not (is_danced and old @show.act is :dressing(_)) {
      @parade.score.fates[id] == score.fate_after(before, is_led_in, is_worn)
    }
  }

  // Nothing but a new bale wins back a straw that was lost.
  claim every id, before in old @parade.score.fates {
    if before is :lost and @bales_opened == old @bales_opened { @parade.score.fates[id] is :lost }
  }

  // The villagers never discard a bear that's the player's, or its trail, score or lanterns.
  claim if old @player.owns_bear() {
    @player.owns_bear()
      and @bales_opened == old @bales_opened
      and (old @parade.verdict is none or @parade.verdict == old @parade.verdict)
      and @crowd.following >= old @crowd.following
      and (@player.tool is not :watch or bear.keeps_fallen_straw(old @bear, @bear))
  }

  // Leading the bear makes it the player's, as does putting straw on it or using any twine.
  claim if @player.tool is not :watch {
    @player.has_led == (old @player.has_led or old @player.hand.grasp is :leading)
      and (@player.has_dressed or @bear.costume.twine.spare == old @bear.costume.twine.spare)
      and (@player.has_dressed
        or @bear.costume.twine.loops.size == old @bear.costume.twine.loops.size)
      and every id, place in old @bear.costume.seats {
        @player.has_dressed or place is not none or @bear.costume.seats[id] is none
      }
  }

  // Nobody pays twice, and no door pays for a straw that was off the bear during its figure.
  claim if @bales_opened == old @bales_opened {
    purse.keeps_payments(old @parade.purse, @parade.purse)
      and purse.pays_for_no_fallen_straw(old @parade.purse, @bear.costume, @parade.purse)
      and (old @parade.verdict is not none or parade.has_followers_gift(@parade, @crowd.following))
      and judges_best(old @contest, old @parade.verdict is none, old @bear.dancer.at.x, self)
  }

  // The villagers never set the best, and once they've had a bear at 4 meters, nor does the player.
  claim if @player.tool is :watch or old @contest.was_helped { @contest.best == old @contest.best }

  @time += street.step_seconds
  @darkness = max(@darkness - 2 * street.step_seconds, 0)
  @player.step(edit @bear, @camera())
  if @player.tool is :watch { @run_show() }

  (was_open, was_at) = (@parade.verdict is none, @bear.dancer.at.x)
  @move_parade()
  @judge_parade(was_open, was_at)
  @cameras.follow(@bear, @player, @show)
}

// The bear takes a step, the crowd answers it, and the record takes in both.
fn World.move_parade(edit self) {
  claim every id, before in old @parade.score.fates {
    is_led_in = old @is_bear_led() and (old @bear.costume.seats)[id] is not none
    is_worn = @bear.costume.seats[id] is not none
    @parade.score.fates[id] == score.fate_after(before, is_led_in, is_worn)
  }

  claim identical(self, World { ..old self, bear: @bear, crowd: @crowd, parade: @parade })
  claim old @parade.verdict is none or @parade.verdict == old @parade.verdict
  claim @crowd.following >= old @crowd.following
  claim bear.keeps_fallen_straw(old @bear, @bear)
  claim purse.keeps_payments(old @parade.purse, @parade.purse)
  claim purse.pays_for_no_fallen_straw(old @parade.purse, @bear.costume, @parade.purse)
  claim old @parade.verdict is not none or parade.has_followers_gift(@parade, @crowd.following)

  if @is_bear_led() { @parade.note_costume(@bear) }
  stamp = @bear.step(@tug())
  @crowd.step(@bear)
  @parade.note(@bear, stamp, @crowd.following)
}

// Before this step, the purse `was_open` or not, and the bear `was_at` a place along the street.
fn World.judge_parade(edit self, was_open: Bool, was_at: F32) {
  claim identical(self, World { ..old self, contest: @contest })
  claim judges_best(old @contest, was_open, was_at, self)

  if @player.tool is :watch { @contest.note_help(was_at, @bear.dancer.at.x) }
  if was_open and @parade.verdict is not none { @contest.judge(@parade.purse.total()) }
}

// The best goes up just when a larger purse is closed, unless the villagers have helped.
spec fn judges_best(was: Contest, was_open: Bool, was_at: F32, after: World) -> Bool {
  (now, pence) = (after.contest, after.parade.purse.total())
  is_helped = after.player.tool is :watch and (was_at >= 4 or after.bear.dancer.at.x >= 4)
  is_closed = was_open and after.parade.verdict is not none
  is_beaten = is_closed and not now.was_helped and pence > was.best
  now.was_helped == (was.was_helped or is_helped)
    and now.has_set_best == (was.has_set_best or is_beaten)
    and now.best == if is_beaten { pence } else { was.best }
}

fn World.run_show(edit self) {
  proved require @player.tool is :watch
  claim if @bales_opened == old @bales_opened {
    identical(@parade, old @parade)
      and identical(@contest, old @contest)
      and identical(@bear.dancer, old @bear.dancer)
      and hand.keeps_straws_on(old @bear, @bear)
      and (old @show.act is :dressing(_) or identical(@bear, old @bear))
  }

  claim @contest.best == old @contest.best
  claim if old @player.owns_bear() { identical(self, World { ..old self, show: @show }) }

  @show.step(edit @bear)
  if @player.owns_bear() { return }

  @darkness = max(@darkness, @show.ending())
  if @show.ending() == 1 { @start_over() }
}

fn World.start_over(edit self) {
  @bales_opened += 1
  (@bear, @parade, @crowd) = (Bear(), Parade(), Crowd())
  @player.start_over()
  @contest.start_over()
  @show = Show(:dressing(Dresser(@bales_opened)))
  @cameras.cut_to_start()
  @darkness = 1
}

fn World.is_bear_led(self) -> Bool {
  if @player.tool is :watch { @show.act is :dancing } else { @player.hand.grasp is :leading }
}

fn World.tug(self) -> Vec2 {
  if @player.tool is :watch { return @show.tug(@bear, @parade.purse.asker()) }
  @player.tug(@bear, @cameras.escort())
}
