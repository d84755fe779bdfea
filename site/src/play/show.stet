// What the villagers do while the player only watches: they dress a bear, dance it from door to
// door and on to the bonfire, and look back along its trail.
import shading { Vec2, mix, modulo, sin, smoothstep, vec2 }
import ../motion/bear { Bear }
import ../motion/dancer { Dancer }
import ../rules/door { Door }
import ../street
import ./dresser { Dresser }
import ./lead

const phrase_seconds: F32 = 7.5
const review_seconds: F32 = 17

pub type Act = dressing(Dresser) | dancing | reviewing | over

// `seconds` counts from the start of the act.
pub type Show { pub readonly act: Act, seconds: F32 = 0 }

pub fn Show.new(take act: Act) -> Show { Show { act } }

pub fn Show.step(edit self, edit bear: Bear) {
  @seconds += street.step_seconds
  if edit @act is :dressing(helpers) {
    helpers.step(edit bear)
    if helpers.is_done() { self = Show(:dancing) }
  } else if @act is :dancing and bear.dancer.at.x >= street.length {
    self = Show(:reviewing)
  } else if @act is :reviewing and @seconds >= review_seconds {
    self = Show(:over)
  }
}

// The bear weaves down the street, and each phrase of the dance has a spin in it. It stops for
// the `asker`, which is the door that wants a figure of it where it stands.
pub fn Show.tug(self, bear: Bear, asker: Door?) -> Vec2 {
  if @act is not :dancing { return Vec2.zero() }
  if asker is some(door) { return tug_at(door, bear.dancer) }
  is_spinning = 3 < modulo(@seconds, phrase_seconds) < 6
  vec2(if is_spinning { 1 } else { 0.6 }, (sin(@seconds * 0.55) * 0.8 - bear.dancer.at.z) * 0.4)
}

// They bring the bear up to the door, and dance toward the house. One that's past the door is
// stopped short, so that it doesn't coast off the doorstep.
fn tug_at(door: Door, dancer: Dancer) -> Vec2 {
  strength = if door.move is :spin { lead.spinning } else { lead.stamping }
  along = (max(door.x - dancer.at.x, 0) * 6 - dancer.velocity.x * 2).clamp(-strength, strength)
  vec2(along, -(strength * strength - along * along).sqrt())
}

// The place on the street to look at, if it isn't the bear.
pub fn Show.gaze(self) -> F32? {
  if @act is :reviewing {
    mix(street.length, 0, smoothstep(3, review_seconds, @seconds))
  } else {
    none
  }
}

// The picture fades out before a bear is replaced, as this goes from 0 to 1.
pub fn Show.ending(self) -> F32 {
  match @act {
    :dressing(_) | :dancing => 0
    :reviewing => smoothstep(review_seconds - 0.8, review_seconds, @seconds)
    :over => 1
  }
}
