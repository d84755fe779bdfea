// The villagers' way of dressing the bear. They have the same straw, twine and rules as the player.
import shading { mix, random }
import ../motion/bear { Bear }
import ../rules/body { Along, Limb }

const straws_per_step = 14

const loop_places: List<(Limb, Along)> = [
  (:trunk, 450),
  (:trunk, 130),
  (:head, 650),
  (:head, 230),
  (:left_arm, 230),
  (:left_arm, 510),
  (:right_arm, 230),
  (:right_arm, 510),
  (:left_thigh, 270),
  (:right_thigh, 270),
  (:left_shin, 190),
  (:right_shin, 190),
]

type Job = heap(Limb, left: Int) | pause(steps: Int) | tie(Limb, Along) | pull(tightness: F32)

pub type Dresser { jobs: Deque<Job> }

// They work from the feet up. The seed settles how well each loop is pulled, so that no two parades
// come apart in the same way.
pub fn Dresser.new(seed: u32) -> Dresser {
  var jobs = Deque<Job>()
  for limb in reverse Limb.all { jobs.push_back(:heap(limb, limb.load)) }
  jobs.push_back(:pause(50))
  for index, (limb, at) in loop_places {
    jobs.push_back(:tie(limb, at))
    jobs.push_back(:pull(mix(0.58, 0.98, random(Int(seed) * 16 + index))))
  }

  Dresser { jobs }
}

pub fn Dresser.is_done(self) -> Bool { @jobs.is_empty() }

pub fn Dresser.step(edit self, edit bear: Bear) {
  job = @jobs.pop_front() else return
  if work_on(job, edit bear) is some(rest) { @jobs.push_front(rest) }
}

// Returns what's left of the job after one step.
fn work_on(job: Job, edit bear: Bear) -> Job? {
  match job {
    :heap(limb, left) => {
      rest = max(left - straws_per_step, 0)
      for straw in rest..left { _ = bear.heap(limb, limb.length * straw / limb.load) }
      if rest > 0 { return :heap(limb, rest) }
    }
    :pause(steps) => if steps > 1 { return :pause(steps - 1) }
    :tie(limb, at) => _ = bear.tie(limb, at)
    :pull(tightness) => {
      newest = bear.costume.twine.loops.size - 1
      if bear.tighten(newest, tightness) is :pulling { return job }
    }
  }

  none
}

// A bear that the villagers have already finished.
pub fn dressed_bear(seed: u32) -> Bear {
  var bear = Bear(), dresser = Dresser(seed)
  while not dresser.is_done() { dresser.step(edit bear) }
  bear.settle()
  bear
}
