import ../motion/bear { Bear }
import ../motion/dancer { Stamp }

test "snow falls in the window, wherever that is" {
  window = Camera2d { top_left: vec2(20, -3.5), size: vec2(8, 4.6) }
  (before, after) = (flakes(window, 600), flakes(window, 600.1))
  expect before.count(each => 20 < each.from.x < 28 and -3.5 < each.from.y < 1.1) > 100
  expect after[0].from.y > before[0].from.y
}

test "a stamp leaves a footprint, and raises powder that soon settles" {
  var parade = Parade()
  bear = Bear()
  parade.note(bear, Stamp { at: vec3(5, 0, 0), strength: 1 }, 0)
  expect footprints(parade).map(each => each.from.mix(each.to, 0.5)) == [vec2(5, 0)]
  expect powder(parade).count(each => each.opacity > 0.3 and (each.from.x - 5).abs() < 0.2) == 22

  for _ in 0..30 { parade.note(bear, none, 0) }
  expect powder(parade).all(each => each.opacity == 0)
}
