// The parts of the figure that straw can be tied to. The rules measure in whole millimeters.

// A place on a limb is measured from its upper end. A straw may stick out past either end.
pub type Along = Int where -1000 <= it <= 1000
pub type Girth = Int where 50 <= it <= 1000

// The head includes a tall, pointed hat, so it's measured from the hat's peak. `upper` and `lower`
// are the girths at a limb's ends. `load` is how many straws a limb takes before the pile gets too
// thick to cling. They're laid to stick out by up to `tuft` above it, and `skirt` below.
pub table Limb | length: Along | upper: Girth | lower: Girth | load: Int | tuft: Int | skirt: Int {
  head         | 720           | 60           | 640          | 560       | 220       | 260
  trunk        | 560           | 900          | 780          | 1400      | 170       | 360
  left_arm     | 640           | 330          | 250          | 340       | 60        | 220
  right_arm    | 640           | 330          | 250          | 340       | 60        | 220
  left_thigh   | 440           | 440          | 350          | 300       | 40        | 150
  right_thigh  | 440           | 440          | 350          | 300       | 40        | 150
  left_shin    | 440           | 350          | 270          | 240       | 100       | 20
  right_shin   | 440           | 350          | 270          | 240       | 100       | 20
}

// The distance round the bare limb. Past an end, it's the same as at that end.
pub fn Limb.girth_at(self, at: Along) -> Girth {
  percent = (at * 100 / @length).clamp(0, 100)
  (@upper * (100 - percent) + @lower * percent) / 100
}

expect Limb.head.girth_at(360) == 350
expect Limb.trunk.girth_at(-200) == 900
