import ../camera { Camera, Shot, Window }
import ../motion/bear { Bear }
import ../motion/dancer { Dancer }

// The least spin that there was, the most, and the weakest stamp.
data Danced { dancer: Dancer, least_spin: F32 = 99, most_spin: F32 = -99, weakest: F32 = 1 }

// Holds the hand at a pixel for five seconds, while the camera follows a dancer who starts at the
// near side of the street, the middle or the far side.
fn hold(window: Vec2, pixel: Vec2, side: F32) -> Danced {
  var camera = Camera { window: Window { aspect: window.x / window.y }, shot: Shot { height: 4.6 } }
  var danced = Danced { dancer: Dancer() }
  for step in 0..480 {
    _ = danced.dancer.step(vec2(0, if step < 300 { side * 0.3 } else { 0 }))
  }

  for _ in 0..300 {
    waist = street.project(danced.dancer.bone(:trunk).along(0.42))
    stamp = danced.dancer.step(tug(camera.from_window(pixel / window), waist, camera.size().x))
    camera.shot.glide_to(Shot { x: danced.dancer.at.x, height: 4.6 })
    danced.weakest = min(danced.weakest, stamp?.strength else 1)
    danced.least_spin = min(danced.least_spin, danced.dancer.spin)
    danced.most_spin = max(danced.most_spin, danced.dancer.spin)
  }

  danced
}

test "a drag toward the houses stamps firmly on the spot, over a stretch of 70 pixels" {
  (window, top) = each((vec2(1100, 640), F32(160)), (vec2(360, 700), F32(270)))
  pixel = vec2(window.x / 2 + each(F32(-25), 0, 25), top + each(F32(0), 35, 70))
  danced = hold(window, pixel, each(F32(-1), 0, 1))
  expect danced.weakest >= 0.5 and -0.5 < danced.least_spin <= danced.most_spin < 0.5
  expect danced.dancer.at.x.abs() < 0.05
}

test "a longer one spins on the spot, all one way, well short of the tally" {
  (window, y) = each(
    (vec2(1100, 640), F32(70)),
    (vec2(1100, 640), F32(130)),
    (vec2(360, 700), F32(120)),
    (vec2(360, 700), F32(245)),
  )

  danced = hold(window, vec2(window.x / 2 + each(F32(-40), 0, 40), y), each(F32(-1), 0, 1))
  expect danced.least_spin > 0 and danced.dancer.spin > 8.4
  expect danced.dancer.at.x.abs() < 0.05
}

// Well to one side, or below the far side's waist, the tug is just toward the hand.
expect tug(vec2(2.2, -3.2), vec2(0, -1), 8) == vec2(1, -1)
expect tug(vec2(0, 1.2), vec2(0, -1), 8) == vec2(0, 1)

expect Bear().waist().y.is_near(waist_height, 0.001)
