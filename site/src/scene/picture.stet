// Draws a frame, from the farthest things to the nearest.
import browser
import gpu
import graphics { Blend, Frame, RenderPass }
import shading { Quad, mix, smoothstep, srgb, vec2 }
import ./bonfire
import ./doors { Doorstep }
import ./ground
import ./houses
import ./scene { Scene }
import ./sky
import ./stroke { Stroke }
import ./view { View }

const night = srgb(0x0c0e2c)

pub fn draw(scene: Scene, canvas: HTMLCanvasElement) {
  frame = Frame.new(canvas)
  camera = scene.camera
  view = View {
    x: camera.shot.x,
    pixel_size: camera.size().y / F32(frame.height),
    time: scene.time,
  }

  frame.render_to_screen(night, (edit pass) => {
    pass.camera = camera.view()
    draw_village(edit pass, view)
    draw_doorsteps(edit pass, scene.doorsteps, view)
    paint(edit pass, scene.behind, :alpha, view)
    draw_shadow(edit pass, Quad.rectangle(scene.bear_at, vec2(1.9, 0.55), 0))
    paint(edit pass, scene.glows, :add, view)
    draw_flames(edit pass, view)
    paint(edit pass, scene.in_front, :alpha, view)
    draw_vignette(edit pass, scene.darkness)
  })
}

fn paint(edit pass: RenderPass, strokes: [Stroke], blend: Blend, view: View) {
  pass.draw_quads(
    gpu.Buffer.of(strokes),
    blend,
    stroke => stroke.quad(view.pixel_size),
    (pixel, stroke) => stroke.color_at(pixel.position_2d(), view.pixel_size),
  )
}

fn draw_village(edit pass: RenderPass, view: View) {
  row = houses.seen_from(view)
  pass.fill(pixel => sky.color_at(pixel.position_2d(), view))
  paint(edit pass, houses.smoke_from(row, view.time), :alpha, view)
  pass.draw_quads(
    gpu.Buffer.of(row),
    :alpha,
    house => house.quad(),
    (pixel, house) => house.color_at(pixel.position_2d(), view),
  )
  pass.fill_with_alpha(:alpha, pixel => ground.color_at(pixel.position_2d(), view))
}

fn draw_doorsteps(edit pass: RenderPass, doorsteps: [Doorstep], view: View) {
  pass.draw_quads(
    gpu.Buffer.of(doorsteps),
    :alpha,
    doorstep => doorstep.quad(),
    (pixel, doorstep) => doorstep.color_at(pixel.position_2d(), view),
  )
}

fn draw_shadow(edit pass: RenderPass, shadow: Quad) {
  pass.draw_quads(
    gpu.Buffer.of([shadow]),
    :alpha,
    quad => quad,
    (pixel, _) => ground.shadow_at(pixel.uv),
  )
}

fn draw_flames(edit pass: RenderPass, view: View) {
  pass.draw_quads(
    gpu.Buffer.of([bonfire.flames]),
    :alpha,
    quad => quad,
    (pixel, _) => bonfire.color_at(pixel.position_2d(), view.time),
  )
}

fn draw_vignette(edit pass: RenderPass, darkness: F32) {
  pass.fill_with_alpha(:alpha, pixel => {
    edge = smoothstep(0.3, 0.85, (pixel.uv - 0.5).length()) * 0.75
    night.with_alpha(mix(edge, 1, darkness))
  })
}
