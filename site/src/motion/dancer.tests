import shading { vec2 }

// Returns the stamps.
fn dance(edit dancer: Dancer, tug: Vec2, seconds: Int) -> List<Stamp> {
  var stamps = List<Stamp>()
  for _ in 0..seconds * 60 {
    if dancer.step(tug) is some(stamp) { stamps.push(stamp) }
  }

  stamps
}

fn lower_end(dancer: Dancer, limb: Limb) -> Vec3 { dancer.bone(limb).along(meters(limb.length)) }

test "left alone, the dancer stands still and faces the viewer" {
  var dancer = Dancer()
  expect dance(edit dancer, vec2(0, 0), 2).is_empty()
  expect dancer == Dancer()
  expect dancer.bone(:head).front == vec3(0, 0, 1)
  expect lower_end(dancer, :left_shin).y.is_near(ankle_height, 0.001)
}

test "a gentle tug makes it stamp along, and a hard one makes it spin" {
  var gentle = Dancer(), wild = Dancer()
  (soft, hard) = (dance(edit gentle, vec2(0.4, 0), 5), dance(edit wild, vec2(1, 0), 5))
  expect gentle.at.x > 3 and gentle.spin.abs() < 0.1
  expect wild.spin > 8
  expect soft.size == 9 and soft[8].strength < 0.5 and hard[8].strength > 0.95
}

test "tugged straight across the street, it keeps spinning the way that it was" {
  var dancer = Dancer()
  way: F32 = each(1, -1)
  _ = dance(edit dancer, vec2(way, 0), 1)
  for step in 0..180 {
    _ = dancer.step(vec2(sin(F32(step) / 9) * 0.1, -1))
    expect dancer.spin * way > 8
  }
}

test "the lightest tug makes it tread, and it doesn't glide" {
  var dancer = Dancer()
  stamps = dance(edit dancer, vec2(0.08, 0), 10)
  expect dancer.at.x > 1 and stamps.size == 16
  expect stamps.all(stamp => stamp.strength < 0.01)
}

test "it comes to rest when it's let go" {
  var dancer = Dancer()
  _ = dance(edit dancer, vec2(1, 0), 3)
  _ = dance(edit dancer, vec2(0, 0), 4)
  expect dance(edit dancer, vec2(0, 0), 1).is_empty()
  expect dancer.facing().z > 0.99
}

test "however it's tugged, it stays in one piece and on the street" (tugs: [(i8, i8); 6]) {
  var dancer = Dancer()
  for (x, y) in tugs {
    _ = dance(edit dancer, vec2(F32(x), F32(y)) / 40, 1)
    expect dancer.at.x > -1.1 and dancer.at.z.abs() < street.half_width + 0.1
    expect (lower_end(dancer, :left_thigh) - dancer.bone(:left_shin).origin).length() < 0.001
    expect (lower_end(dancer, :head) - dancer.bone(:trunk).origin).length() < 0.001
    expect lower_end(dancer, :right_shin).y > ankle_height - 0.001
  }
}

type Halvings = Int where 0 <= it <= 8

test "however lightly it's tugged, it never goes far without a stamp" (
  tugs: [(i8, i8, Halvings); 3],
) {
  var dancer = Dancer(), last_stamp_at = Vec3.zero()
  for (x, y, halvings) in tugs {
    for _ in 0..20 * 60 {
      tug = vec2(F32(x), F32(y)) / 40 / F32(1 << halvings)
      if dancer.step(tug) is not none { last_stamp_at = dancer.at }
      expect (dancer.at - last_stamp_at).length() < 0.6
    }
  }
}

test "it can't be led past the bonfire" {
  var dancer = Dancer()
  _ = dance(edit dancer, vec2(1, 0), 60)
  expect dancer.at.x.is_near(street.length + 0.5, 0.01)
}
