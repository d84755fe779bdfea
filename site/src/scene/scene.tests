test "a scene has the footprints, the powder and the snowflakes" {
  var world = World()
  for _ in 0..35 { world.step() }
  scene = Scene(world)
  expect scene.behind.has(snow.footprints(world.parade)[0])
  expect scene.in_front.has(snow.powder(world.parade)[0])
  expect scene.in_front.has(snow.flakes(world.camera().view(), scene.time)[0])
}

test "while they're all in view, each straw of the bale is painted once" {
  var world = World()
  for _ in 0..60 { world.step() }
  scene = Scene(world)
  expect (scene.behind + scene.in_front).count(stroke => stroke.finish is :straw | :ear) == 4000
}

test "a scene has the pennies that a household throws" {
  set_time_limit(2m)
  var world = World()
  while world.parade.giver is none { world.step() }
  expect Scene(world).in_front.has(doors.pennies(world.parade, world.bear)[0])
}
