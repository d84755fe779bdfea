// Everything that moves. It has nothing on the GPU, so it outlives one that's lost.
import shading { Vec2, vec2 }
import ./camera { Camera }
import ./motion/bear { Bear }
import ./play/dresser
import ./play/hand { Hand, Mishap, Tool }
import ./street

// The window shows this many meters from top to bottom.
const parade_view: F32 = 4.6
const dressing_view: F32 = 3.9

// A place runs from (0, 0) to (1, 1) across the window.
pub type Input = point(Vec2) | press | release | choose(Tool) | new_bale

// `pointer` is a place in the window, so a hand that's held still moves along with the camera.
pub type World {
  pub readonly bear: Bear,
  pub readonly hand: Hand = Hand(),
  pub readonly tool: Tool = :watch,
  pub readonly time: F64 = 0,
  pub camera: Camera = Camera { height: parade_view },
  pointer: Vec2 = Vec2.zero(),
  mishaps: List<Mishap> = [],
}

pub fn World.new() -> World { World { bear: dresser.dressed_bear(1) } }

// Returns what has gone wrong since it was last asked.
pub fn World.take_mishaps(edit self) -> List<Mishap> { replace(edit @mishaps, []) }

pub fn World.apply(edit self, input: Input) {
  match input {
    :point(place) => (@pointer, @hand.at) = (place, @camera.from_window(place))
    :press => {
      if @tool is :watch { @tool = :dance }
      @hand.press(@tool, edit @bear)
    }
    :release => {
      // A flick can begin and end between two steps, and should still count.
      @use_hand()
      @hand.release()
    }
    :choose(tool) => @choose(tool)
    :new_bale => {
      @choose(:heap)
      @bear = Bear()
    }
  }
}

fn World.choose(edit self, tool: Tool) {
  @hand.release()
  @tool = tool
}

pub fn World.step(edit self) {
  @time += street.step_seconds
  @use_hand()
  _ = @bear.step(@tug())
  @move_camera()
}

fn World.use_hand(edit self) {
  @hand.at = @camera.from_window(@pointer)
  if @hand.step(edit @bear) is some(mishap) { @mishaps.push(mishap) }
}

// The hardest tug is always within the window, however narrow that is.
fn World.tug(self) -> Vec2 {
  if @tool is :watch { return vec2(0.7, 0) }
  if @hand.grasp is not :leading { return Vec2.zero() }
  (@hand.at - street.project(@bear.waist())) / min(@camera.size().x * 0.33, 2.2)
}

fn World.move_camera(edit self) {
  @camera.glide_to(
    @bear.dancer.at.x,
    if @tool is :dance | :watch { parade_view } else { dressing_view },
  )
}
