// The best purse so far, and whether the parade that's under way can beat it.

// The player has this many meters in which to take a bear over, and still set the best with it.
const head_start: F32 = 4

// `best` is in pence, and is 0 until there is one. The other two are about this parade, which
// `was_helped` if the villagers have had its bear beyond the head start.
pub type Contest {
  pub readonly best: Size = 0,
  pub readonly has_set_best: Bool = false,
  pub readonly was_helped: Bool = false,
}
  claim every method { @best >= old @best }

pub fn Contest.new() -> Contest { Contest {} }

// Takes in a best that was saved by an earlier visit, or by another tab.
pub fn Contest.recall(edit self, saved: Size) { @best = max(@best, saved) }

pub fn Contest.start_over(edit self) { (@has_set_best, @was_helped) = (false, false) }

// Notes a step that the villagers have danced, between two places along the street.
pub fn Contest.note_help(edit self, from: F32, to: F32) {
  if from >= head_start or to >= head_start { @was_helped = true }
}

// Judges a purse that has just been closed.
pub fn Contest.judge(edit self, pence: Size) {
  if not @was_helped and pence > @best { (@best, @has_set_best) = (pence, true) }
}
