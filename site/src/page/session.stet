// Runs the world in a canvas. The views send it input from here, and read its latest report.
import browser
import gpu
import graphics
import page
import widgets/dialog
import widgets/toasts
import ../engine { Engine }
import ../play/hand { Mishap }
import ../report { Report }
import ../scene/picture
import ../street
import ../world { Input }
import ./best

const step_ms = F64(street.step_seconds) * 1000.0

pub var has_gpu: Bool? = none
pub var latest: Report? = none
var inputs: List<Input> = []

pub fn send(input: Input) {
  if input is :undo and ask_for_bale.running { return }
  if @has_gpu == true { @inputs.push(input) }
}

// A browser may take its GPU away, as after a long sleep, and then have none for a while.
task find_gpu {
  loop {
    @has_gpu = await gpu.start()
    if @has_gpu == true {
      await gpu.lost()
      @has_gpu = none

      // Input is dropped until it's back, so let go of all that the pointer could be holding.
      @inputs.extend([:release, :look_at(none)])
    }

    await sleep(2s)
  }
}

pub fn play(canvas: HTMLCanvasElement) {
  var engine = Engine()
  var last_frame = await Window.next_frame(), unspent = step_ms / 4.0
  loop {
    now = await Window.next_frame()

    // Steps are all the same length. A hidden tab gets no frames, so the gap is limited.
    unspent = min(unspent + now - last_frame, 4.25 * step_ms)
    last_frame = now
    if @has_gpu != true { continue }

    graphics.resize_to_display(canvas, most_pixels: 3_000_000)
    aspect = F32(max(canvas.width, 1)) / F32(max(canvas.height, 1))
    var steps = (unspent / step_ms).to_int_clamped(0, 4)
    unspent -= F64(steps) * step_ms

    // The world waits for an answer, so that declining leaves it as it was.
    if ask_for_bale.running { steps = 0 }
    engine.recall_best(best.saved)
    update = engine.advance(
      aspect,
      replace(edit @inputs, []),
      steps,
      covered: covered_by(page.rect("header")),
      covered_below: covered_by(page.rect("footer")),
    )

    best.keep(update.report.best)
    if update.must_ask { ask_for_bale() }
    for mishap in update.mishaps { toasts.show(explain(mishap), duration: 3s) }
    @latest = update.report
    picture.draw(update.scene, canvas)
  }
}

// The share of the window's height that a part of the page takes.
fn covered_by(part: page.Rect?) -> F32 {
  (some(box), some(window)) = (part, page.rect("canvas")) else return 0
  F32(box.height / max(window.height, 1.0))
}

action ask_for_bale() {
  skip if running

  has_agreed = await dialog.confirm(
    "Start again with a new bale?",
    detail: "Your bear hasn't reached the bonfire yet. It would be lost, along with its trail.",
    accept: "Start again",
    decline: "Keep my bear",
    is_destructive: true,
  )

  // Unlike other input, an answer that's given while the GPU is lost waits for it to come back.
  if has_agreed { @inputs.push(:new_bale) }
}

table explain(mishap: Mishap) -> Str {
  :no_straw   => "There's no straw left within reach."
  :no_twine   => "There isn't enough twine for that loop."
  :snapped    => "The twine snapped, and that length is lost."
  :snap_stays => "A snap can't be taken back."
}
