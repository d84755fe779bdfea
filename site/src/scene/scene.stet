// Everything that a frame shows of the world, as plain values that are ready to draw.
import shading { Vec2 }
import ../camera { Camera }
import ../street
import ../world { World }
import ./bonfire
import ./doors { Doorstep }
import ./figure
import ./held
import ./lamps
import ./people
import ./snow
import ./straw
import ./stroke { Stroke }

// The `glows` and the bonfire's flames go between the strokes that are `behind` and `in_front`.
pub data Scene {
  camera: Camera,
  time: F32,
  darkness: F32,
  bear_at: Vec2,
  doorsteps: List<Doorstep>,
  behind: List<Stroke>,
  glows: List<Stroke>,
  in_front: List<Stroke>,
}

pub fn Scene.new(world: World) -> Scene {
  time = F32(world.time)
  Scene {
    camera: world.camera(),
    time,
    darkness: world.darkness,
    bear_at: street.project(world.bear.dancer.at),
    doorsteps: doors.doorsteps(world.parade),
    behind: doors.doorways() + strokes_behind(world, time),
    glows: lamps.glows()
      + doors.glows(world.parade)
      + people.glows(world.crowd, time)
      + bonfire.glows(time),
    in_front: strokes_in_front(world, time),
  }
}

fn strokes_behind(world: World, time: F32) -> List<Stroke> {
  var strokes = lamps.strokes(time)
  strokes.append(doors.households(world.parade, time))
  strokes.append(people.strokes(world.crowd, time, world.parade.since_stamp))
  strokes.append(snow.footprints(world.parade))
  strokes.append(straw.lying(world.bear.stalks))
  camera = world.camera()
  strokes.retain(stroke => camera.can_see(stroke.from.x, margin: 0.6))
  strokes
}

fn strokes_in_front(world: World, time: F32) -> List<Stroke> {
  var strokes = bonfire.logs()
  strokes.append(snow.powder(world.parade))
  strokes.append(figure.strokes(world.bear))
  strokes.append(doors.pennies(world.parade, world.bear))
  strokes.append(snow.flakes(world.camera().view(), time))
  strokes.append(held.strokes(world.player.hand, world.bear, time))
  strokes
}
