// How hard, and which way, the hand tugs the bear that it's leading.
import shading { Vec2, mix, smoothstep, vec2 }
import ../street

// Tugs that make the bear stamp firmly without spinning, and spin steadily.
pub const stamping: F32 = 0.55
pub const spinning: F32 = 1

// A standing bear's waist is this many meters above the snow.
const waist_height: F32 = 1.04

// The height in the picture of the waist of a bear that has come as near the houses as it can. A
// drag toward them is measured from there, so that it doesn't weaken as the bear walks over.
const far_waist: F32 = waist_height + street.half_width * street.foreshortening

// `hand` and `waist` are places in the picture, and `window_width` is in meters.
pub fn tug(hand: Vec2, waist: Vec2, window_width: F32) -> Vec2 {
  // The hardest tug is always within the window, however narrow that is.
  along = (hand - waist) / min(window_width * 0.33, 2.2)

  // Above the bear, the hand dances it on the spot, and has some room to stray to either side.
  rise = max(-hand.y - far_waist, 0)
  leeway = 0.3 + 0.2 * rise
  share = smoothstep(0, 0.25, rise) * smoothstep(2 * leeway, leeway, (hand.x - waist.x).abs())
  along.mix(vec2(0, -mix(stamping, spinning, smoothstep(1, 1.1, rise))), share)
}
