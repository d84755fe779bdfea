// The parts of the figure that straw can be tied to. The rules measure in whole millimeters.

// A place on a limb is measured from its upper end. A straw may stick out past either end.
pub type Along = Int where -1000 <= it <= 1000
pub type Girth = Int where 50 <= it <= 1000

// The head includes a tall, pointed hat, so it's measured from the hat's peak. `load` is how many
// straws a limb takes before the pile gets too thick to cling.
pub table Limb | length: Along | upper_girth: Girth | lower_girth: Girth | load: Int {
  head         | 720           | 60                 | 640                | 560
  trunk        | 560           | 900                | 780                | 1400
  left_arm     | 640           | 330                | 250                | 340
  right_arm    | 640           | 330                | 250                | 340
  left_thigh   | 440           | 440                | 350                | 300
  right_thigh  | 440           | 440                | 350                | 300
  left_shin    | 440           | 350                | 270                | 240
  right_shin   | 440           | 350                | 270                | 240
}

// The distance round the bare limb. Past an end, it's the same as at that end.
pub fn Limb.girth_at(self, at: Along) -> Girth {
  percent = (at * 100 / @length).clamp(0, 100)
  (@upper_girth * (100 - percent) + @lower_girth * percent) / 100
}

expect Limb.head.girth_at(360) == 350
expect Limb.trunk.girth_at(-200) == 900
