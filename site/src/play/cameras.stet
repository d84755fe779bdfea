// Where the picture is taken from. There are two cameras, and they look through the same window.
import ../camera { Camera, Shot, Window }
import ../motion/bear { Bear }
import ../motion/bundle
import ../street
import ./player { Player }
import ./show { Show }

// The window shows this many meters from top to bottom.
const parade_view: F32 = 4.6
const dressing_view: F32 = 3.9

// The straw on the bear's hat reaches this high, at the top of a hop.
const bear_height: F32 = 2.5

// While the bear is dressed, there's this much of the picture between it and the footer.
const foot_room: F32 = 0.05

// `gaze` is the place along the street that the player is pointing at on the map.
pub type Cameras {
  pub window: Window = Window {},
  pub gaze: F32? = none,
  main_shot: Shot = Shot { height: parade_view },
  escort_shot: Shot = Shot { height: parade_view },
}

pub fn Cameras.new() -> Cameras { Cameras {} }

// The camera whose picture is drawn.
pub fn Cameras.main(self) -> Camera { Camera { window: @window, shot: @main_shot } }

// Where the main camera would be if it never looked away from the bear, or made room for the tools.
// A drag with Dance goes by this one, so it's the same even if the view is still on its way back.
pub fn Cameras.escort(self) -> Camera { Camera { window: @window, shot: @escort_shot } }

pub fn Cameras.cut_to_start(edit self) { (@main_shot.x, @escort_shot.x) = (0, 0) }

// The main camera carries the hand with it, so it holds still for twine, and the map has to wait
// until the hand is open.
pub fn Cameras.follow(edit self, bear: Bear, player: Player, show: Show) {
  claim if player.hand.grasp is :drawing(_) | :hauling(_) { identical(self, old self) }

  if player.hand.grasp is :drawing(_) | :hauling(_) { return }

  is_parading = player.tool is :dance | :watch
  @escort_shot.glide_to(@shot_at(bear.dancer.at.x, bear, is_parading))

  pointed_at = if player.hand.grasp is :open { @gaze } else { none }
  shown = if player.tool is :watch { show.gaze() } else { none }
  wanted = @shot_at(pointed_at else shown else bear.dancer.at.x, bear, is_parading)
  if is_parading { return @main_shot.glide_to(wanted) }

  top = street.project(bear.dancer.at).y - bear_height
  @main_shot.glide_to(@main().fit(wanted, top, lowest_of(bear) + foot_room))
}

// A shot draws back if the tally or the card would hide the bear. In a parade it leaves room for
// the far side of the street, so that it doesn't zoom as the bear crosses.
fn Cameras.shot_at(self, x: F32, bear: Bear, is_parading: Bool) -> Shot {
  z = if is_parading { -street.half_width } else { bear.dancer.at.z }
  clear = @escort().height_to_show(bear_height - z * street.foreshortening)
  Shot { x, height: max(if is_parading { parade_view } else { dressing_view }, clear) }
}

// How far down the picture the bear reaches. A slack loop can hang below its feet.
fn lowest_of(bear: Bear) -> F32 {
  var lowest = street.project(bear.dancer.at).y
  for cord in bear.costume.twine.loops {
    for place in bundle.ring(cord, bear.bone(cord.limb)) {
      lowest = max(lowest, street.project(place).y)
    }
  }

  lowest
}
