import shading { vec2 }

test "an update has the window's shape, and comes after its inputs and its steps" {
  var engine = Engine()
  update = engine.advance(0.5, [:new_bale, :point(vec2(0.5, 0.6)), :press], 3)
  expect update.scene.camera.window.aspect == 0.5
  expect (update.report.tool, update.report.worn) == (:heap, 3 * 17)
  expect engine.advance(0.5, [], 0).report == update.report
}

test "a new bale goes by the input before it, even in the same frame, and asks just once" {
  var engine = Engine()
  flick: List<Input> = [:point(vec2(0.5, 0.6)), :press, :release]
  update = engine.advance(0.5, [Input.want_bale] + flick + [:want_bale], 0)
  expect update.must_ask and update.report.worn == 17
  expect not engine.advance(0.5, [], 0).must_ask

  again = engine.advance(0.5, [:new_bale, :want_bale], 0)
  expect not again.must_ask and again.report.worn == 0
}
