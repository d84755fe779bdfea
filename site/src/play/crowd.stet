// The villagers who line the street. They're the reason to risk a spin: those whom the dance wins
// over light their lanterns, and follow the bear.
import shading { Vec3, mix, random, smoothstep, vec3 }
import ../motion/bear { Bear }
import ../rules/bale
import ../street { step_seconds }

pub const size = 40
const walking_speed: F32 = 1.5
const procession_z: F32 = -1.6

// `place` is their position in the procession, once they've joined it. `delight` adds up all the
// `excitement` that they've felt, and `gait` runs from 0 when they stand to 1 when they walk.
pub data Villager {
  number: Int,
  at: Vec3,
  place: Int? = none,
  excitement: F32 = 0,
  delight: F32 = 0,
  gait: F32 = 0,
  lantern: F32 = 0,
}

// The drummer leads the procession, and needs no winning over.
pub type Crowd {
  pub readonly villagers: List<Villager>,
  pub readonly drummer: Villager,
  pub readonly following: Size = 0,
}

// They wait in knots of four.
pub fn Crowd.new() -> Crowd {
  villagers = List.filled_by(size, number => {
    knot = mix(1.5, street.length + 0.6, F32(number / 4) / (size / 4)) + random(number / 4) * 0.5
    Villager {
      number,
      at: vec3(knot + F32(number % 4) * 0.42, 0, -1.85 - random(number + 100) * 0.2),
    }
  })

  Crowd {
    villagers,
    drummer: Villager { number: size, at: vec3(-1.3, 0, procession_z + 0.1), place: 0 },
  }
}

pub fn Crowd.step(edit self, bear: Bear) {
  claim @following >= old @following

  @drummer.follow(bear)
  for edit villager in @villagers {
    villager.watch(bear)
    villager.follow(bear)
    if villager.place is none and villager.delight > mix(0.2, 1.5, random(villager.number + 200)) {
      @following += 1
      villager.place = @following
    }
  }
}

// A spin pleases more than a stamp, and a full costume much more than a bare one.
fn spectacle(bear: Bear) -> F32 {
  dance = bear.dancer.vigor * (if bear.dancer.is_spinning() { 0.9 } else { 0.22 })
  dance * mix(0.15, 1, F32(bear.costume.worn) / bale.size)
}

fn Villager.watch(edit self, bear: Bear) {
  nearness = smoothstep(2.8, 1, (bear.dancer.at.x - @at.x).abs())
  @excitement = mix(@excitement, spectacle(bear) * nearness, 4 * step_seconds)
  @delight += @excitement * step_seconds
}

// A follower waits for their place in the procession to come by, and then keeps up with it.
fn Villager.follow(edit self, bear: Bear) {
  place = @place else return
  behind = bear.dancer.at.x - 1.3 - F32(place) * 0.42 - @at.x
  speed = (behind * 4).clamp(0, walking_speed)
  @at.x += speed * step_seconds
  @at.z = mix(@at.z, procession_z + F32(place % 2) * 0.15, speed * 2 * step_seconds)
  @gait = mix(@gait, min(speed * 2, 1), 8 * step_seconds)
  @lantern = min(@lantern + 2 * step_seconds, 1)
}
