import shading { vec2 }
import ./dresser

fn after_dance(take bear: Bear, tug: F32) -> (Crowd, Bear) {
  var crowd = Crowd()
  for _ in 0..600 {
    _ = bear.step(vec2(tug, 0))
    crowd.step(bear)
  }

  (crowd, bear)
}

test "spinning wins more villagers than walking, and costs more straw" {
  set_time_limit(2m)
  (calm, walked) = after_dance(dresser.dressed_bear(1), 0.5)
  (thrilled, spun) = after_dance(dresser.dressed_bear(1), 1)
  expect thrilled.following >= 10 and calm.following <= 4
  expect spun.costume.worn < walked.costume.worn - 500

  places = thrilled.villagers.filter_map(villager => villager.place).sorted()
  expect places == List.filled_by(thrilled.following, k => k + 1)
  expect 1.3 < spun.dancer.at.x - thrilled.drummer.at.x < 1.7
  expect thrilled.villagers.last() == Crowd().villagers.last()
}

test "a bare dancer wins few" { expect after_dance(Bear(), 1).0.following <= 4 }
