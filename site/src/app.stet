// The page: the canvas, and the words and tools that lie over it.
import browser
import shading { vec2 }
import site
import widgets/dialog
import widgets/shortcuts
import widgets/toasts
import widgets/tooltips
import ./page/session
import ./page/toolbar { Toolbar, UndoButton }
import ./page/trail_map { TrailMap }
import ./play/crowd
import ./report { Report }

const config = site.Config { wasm: ["site/src/engine"] }

view Page() {
  var listener = shortcuts.Listener()

  // There's no redo, so a key that's held down mustn't take everything back.
  fn press_key(event: KeyEvent) {
    input = @listener.press(event, toolbar.commands) else return
    if not (input is :undo and event.repeat) { session.send(input) }
  }

  <main class="dark" on.keydown={press_key(event)}>
    <Stage/>
    <header>
      <h1>"The Straw Bear Dances"</h1>
      if session.latest is some(report) {
        <TrailMap trail={report.trail} progress={report.progress} gifts={report.gifts}/>
        <Tally report={report}/>
        <div class="news">
          if report.doorstep is some(words) { <p class="doorstep" role="status">{words}</p> }
          <Outcome report={report}/>
        </div>
      }
      if session.has_gpu == false { <p role="alert">"This page needs WebGPU."</p> }
    </header>
    if session.latest is some(report) {
      <footer>
        <p class="hint" role="status">{report.hint}</p>
        <Toolbar tool={report.tool}/>
        <UndoButton can_undo={report.can_undo}/>
      </footer>
    }
    <dialog.ConfirmDialog/>
    <toasts.ToastList/>
    <tooltips.Tooltips/>
  </main>
}

// There's only one hand, so while one finger is down, any others are ignored.
view Stage() {
  var held: Int? = none

  fn follow(event: PointerEvent) {
    if (@held else event.id) != event.id { return }
    session.send(
      :point(vec2(F32(event.x / max(event.width, 1.0)), F32(event.y / max(event.height, 1.0))))
    )
  }

  fn press(event: PointerEvent) {
    if @held is not none or event.button != 0 { return }
    @held = event.id
    follow(event)
    session.send(:press)
  }

  fn release(event: PointerEvent) {
    if @held != event.id { return }
    @held = none
    session.send(:release)
  }

  <canvas
    role="img"
    aria-label="A dancer covered in straw parades down a snowy village street."
    on.mount={await session.play(element)}
    on.pointerdown={press(event)}
    on.pointermove={follow(event)}
    on.pointerup={release(event)}
    on.pointercancel={release(event)}
  ></canvas>
}

view Tally(report: Report) {
  <dl class="tally">
    <div><dt>"On the bear"</dt><dd>{report.worn.with_commas()}</dd></div>
    <div><dt>"On the street"</dt><dd>{report.on_street.with_commas()}</dd></div>
    <div><dt>"Twine left"</dt><dd>"{(F64(report.spare_twine) / 1000.0).to_fixed(1)} m"</dd></div>
    <div><dt>"Lanterns lit"</dt><dd class="lanterns">"{report.lanterns} of {crowd.size}"</dd></div>
    <div><dt>"Purse"</dt><dd class="purse">"{report.purse}p"</dd></div>
  </dl>
}

view Outcome(report: Report) {
  verdict = report.verdict else return

  <aside class="outcome" role="status">
    <h2>"{verdict.percent()}% survived the dance"</h2>
    <p>"{verdict.kept.with_commas()} of {verdict.counted.with_commas()} straws never fell."</p>
    <p>
      "{verdict.stamps.with_noun("stamp", "stamps")} and {verdict.spins.with_noun("spin", "spins")}"
    </p>
    <p class="total">
      <strong>"{report.purse}p"</strong>
      if report.standing() is some(words) { " " <span>{words}</span> }
    </p>
    if report.takings is some(words) { <p>{words}</p> }
  </aside>
}
