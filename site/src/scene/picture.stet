// Draws a frame, from the farthest things to the nearest.
import browser
import graphics { Frame }
import shading { srgb }
import ../world { World }
import ./figure
import ./straw
import ./stroke { Stroke }

pub fn draw(world: World, canvas: HTMLCanvasElement) {
  frame = Frame.new(canvas)
  view = world.camera.view()
  pixel_size = view.size.y / F32(frame.height)
  frame.render_to_screen(srgb(0x6672a8), (edit pass) => {
    pass.camera = view
    stroke.paint(edit pass, trail(world), pixel_size)
    stroke.paint(edit pass, figure.strokes(world.bear), pixel_size)
  })
}

// The straws that are lying in view. The heap's outermost come first in the bale, so they go on
// last.
fn trail(world: World) -> List<Stroke> {
  var strokes = List<Stroke>()
  for stalk in reverse world.bear.stalks {
    if stalk.is_lying and world.camera.can_see(stalk.pose.center.x, margin: 0.3) {
      strokes.push(straw.stroke_of(stalk, 0.55 + 0.45 * stalk.grain.layer))
    }
  }

  strokes
}
