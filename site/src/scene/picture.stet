// Draws a frame, from the farthest things to the nearest.
import browser
import gpu
import graphics { Frame, RenderPass }
import shading { Quad, mix, smoothstep, srgb, vec2 }
import ../street
import ../world { World }
import ./bonfire
import ./figure
import ./ground
import ./held
import ./houses
import ./lamps
import ./people
import ./sky
import ./snow
import ./straw
import ./stroke { Stroke, paint }
import ./view { View }

const night = srgb(0x0c0e2c)

pub fn draw(world: World, canvas: HTMLCanvasElement) {
  frame = Frame.new(canvas)
  view = View {
    x: world.camera.x,
    pixel_size: world.camera.size().y / F32(frame.height),
    time: F32(world.time),
  }

  frame.render_to_screen(shading.black, (edit pass) => {
    pass.camera = world.camera.view()
    draw_village(edit pass, view)
    draw_crowd(edit pass, world, view)
    paint(edit pass, snow.footprints(world.parade) + trail(world), view.pixel_size)
    draw_lights(edit pass, view)
    draw_bear(edit pass, world, view)
    paint(edit pass, snow.flakes(world.camera.view(), view.time), view.pixel_size)
    paint(edit pass, held.strokes(world.hand, world.bear, view.time), view.pixel_size)
    draw_vignette(edit pass, world.darkness)
  })
}

fn draw_village(edit pass: RenderPass, view: View) {
  row = houses.seen_from(view)
  pass.fill(pixel => sky.color_at(pixel.position_2d(), view))
  paint(edit pass, houses.smoke_from(row, view.time), view.pixel_size)
  pass.draw_quads(
    gpu.Buffer.of(row),
    :alpha,
    house => house.quad(),
    (pixel, house) => house.color_at(pixel.position_2d(), view),
  )
  pass.fill_with_alpha(:alpha, pixel => ground.color_at(pixel.position_2d(), view))
  paint(edit pass, lamps.strokes(view.time), view.pixel_size)
}

fn draw_crowd(edit pass: RenderPass, world: World, view: View) {
  paint(
    edit pass,
    people.strokes(world.crowd, view.time, world.parade.since_stamp),
    view.pixel_size,
  )
  paint(edit pass, people.glows(world.crowd, view.time), view.pixel_size, blend: :add)
}

fn draw_bear(edit pass: RenderPass, world: World, view: View) {
  shadow = Quad.rectangle(street.project(world.bear.dancer.at), vec2(1.9, 0.55), 0)
  pass.draw_quads(
    gpu.Buffer.of([shadow]),
    :alpha,
    quad => quad,
    (pixel, _) => ground.shadow_at(pixel.uv),
  )
  paint(edit pass, snow.powder(world.parade), view.pixel_size)
  paint(edit pass, figure.strokes(world.bear), view.pixel_size)
}

fn draw_lights(edit pass: RenderPass, view: View) {
  paint(edit pass, lamps.glows() + bonfire.glows(view.time), view.pixel_size, blend: :add)
  pass.draw_quads(
    gpu.Buffer.of([bonfire.flames]),
    :alpha,
    quad => quad,
    (pixel, _) => bonfire.color_at(pixel.position_2d(), view.time),
  )
  paint(edit pass, bonfire.logs(), view.pixel_size)
}

fn draw_vignette(edit pass: RenderPass, darkness: F32) {
  pass.fill_with_alpha(:alpha, pixel => {
    edge = smoothstep(0.3, 0.85, (pixel.uv - 0.5).length()) * 0.75
    night.with_alpha(mix(edge, 1, darkness))
  })
}

// The straws that are lying in view. The heap's outermost come first in the bale, so they go on
// last.
fn trail(world: World) -> List<Stroke> {
  var strokes = List<Stroke>()
  for stalk in reverse world.bear.stalks {
    if stalk.is_lying and world.camera.can_see(stalk.pose.center.x, margin: 0.3) {
      strokes.push(straw.stroke_of(stalk, 0.55 + 0.45 * stalk.grain.layer))
    }
  }

  strokes
}
