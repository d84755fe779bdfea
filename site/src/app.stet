// The page: it steps the world 60 times a second, and draws it on each frame.
import browser
import gpu
import graphics
import ./scene/picture
import ./street
import ./world { World }

const step_ms = F64(street.step_seconds) * 1000.0

var has_gpu: Bool? = none

// A browser may take its GPU away, as after a long sleep, and then have none for a while.
task find_gpu {
  loop {
    @has_gpu = await gpu.start()
    if @has_gpu == true {
      await gpu.lost()
      @has_gpu = none
    }

    await sleep(2s)
  }
}

fn play(canvas: HTMLCanvasElement) {
  var world = World()
  var last_frame = await Window.next_frame(), unspent = step_ms / 4.0
  loop {
    now = await Window.next_frame()

    // Steps are all the same length. A hidden tab gets no frames, so the gap is limited.
    unspent = min(unspent + now - last_frame, 4.25 * step_ms)
    last_frame = now
    if @has_gpu != true { continue }

    graphics.resize_to_display(canvas)
    world.camera.aspect = F32(max(canvas.width, 1)) / F32(max(canvas.height, 1))
    while unspent >= step_ms {
      world.step()
      unspent -= step_ms
    }

    picture.draw(world, canvas)
  }
}

view Page() {
  <main>
    <canvas
      role="img"
      aria-label="A dancer covered in straw parades down a snowy village street."
      on.mount={await play(element)}
    ></canvas>
    if @has_gpu == false { <p>"This page needs WebGPU."</p> }
  </main>
}
