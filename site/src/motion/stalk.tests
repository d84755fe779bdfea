const upright = Pose { center: vec3(0.1, 0, 0.3), heading: vec3(0, 0, 1) }

fn trunk_at(x: F32) -> Bone { Bone(vec3(x, 1.5, 0), -up, vec3(1, 0, 0)) }

// A straw that has been carried for a second at this speed, and has reached the start of the
// street.
fn carried(id: StrawId, speed: F32) -> Stalk {
  var stalk = Stalk(id)
  stalk.pick_up()
  for tick in -60..=0 {
    stalk.ride(trunk_at(F32(tick) * speed * step_seconds), upright)
  }

  stalk
}

fn dropped(take stalk: Stalk) -> Stalk {
  for _ in 0..180 { stalk.fall() }
  stalk
}

test "a straw that's picked up flies to its place on the limb" (id: StrawId) {
  expect (carried(id, 0).pose.center - vec3(0.1, 1.2, 0)).length() < 0.001
}

test "a straw that's dropped lands flat, keeps its length, and stays there" (id: StrawId) {
  landed = dropped(carried(id, 0))
  expect landed.is_lying and landed.pose.center.y == 0 and landed.pose.heading.y == 0
  expect landed.pose.heading.length().is_near(1, 0.001)
  expect dropped(landed).pose == landed.pose
}

test "a straw is flung the way that its limb was moving" (id: StrawId) {
  expect dropped(carried(id, 5)).pose.center.x > dropped(carried(id, 0)).pose.center.x + 0.4
}

test "however hard it's flung, a straw lands between the banks" (id: StrawId, speed: i8) {
  landed = dropped(Stalk { ..carried(id, 0), velocity: vec3(0, 0, F32(speed)) })
  expect landed.pose.center.z.abs() <= 2.1
}
