// Everything that moves. It has nothing on the GPU, so it outlives one that's lost.
import shading { vec2 }
import ./camera { Camera }
import ./motion/bear { Bear }
import ./play/dresser
import ./street

pub type World {
  pub readonly bear: Bear,
  pub camera: Camera = Camera {},
  pub readonly time: F64 = 0,
}

pub fn World.new() -> World { World { bear: dresser.dressed_bear(1) } }

pub fn World.step(edit self) {
  @time += street.step_seconds
  _ = @bear.step(vec2(0.7, 0))
  @camera.glide_to(@bear.dancer.at.x, 4.6)
}
