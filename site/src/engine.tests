import shading { vec2 }

test "an update has the window's shape, and comes after its inputs and its steps" {
  var engine = Engine()
  update = engine.advance(0.5, [:new_bale, :point(vec2(0.5, 0.6)), :press], 3)
  expect update.scene.camera.aspect == 0.5
  expect (update.report.tool, update.report.worn) == (:heap, 3 * 17)
  expect engine.advance(0.5, [], 0).report == update.report
}
