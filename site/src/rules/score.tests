import ./grip { Force, Seat }

fn heap(edit costume: Costume, from: Int, to: Int) {
  for id in from..to {
    costume.heap(id, Seat { limb: :trunk, root: 0, length: 500, roughness: 50, beneath: 0 })
  }
}

// Takes one step, in which the first `falling` straws of the bale are shaken off.
fn step(edit score: Score, edit costume: Costume, is_led: Bool, falling: Int = 0) {
  if is_led { score.lead_in(costume) }
  forces: List<Force> = List.filled_by(bale.size, id => if id < falling { 50_000 } else { 0 })
  costume.shake(forces)
  score.note_falls(costume)
}

test "straw that fell stays lost when it's heaped on again, and fresh straw joins the count" {
  var score = Score(), costume = Costume()
  heap(edit costume, 0, 500)
  step(edit score, edit costume, is_led: true)
  step(edit score, edit costume, is_led: each(true, false), falling: 100)
  heap(edit costume, 0, 100)
  heap(edit costume, 500, 800)
  expect (score.kept(), score.counted()) == (400, 500)

  step(edit score, edit costume, is_led: true)
  expect (costume.worn, score.kept(), score.counted()) == (800, 700, 800)
}

test "straw that slid off before the bear was led in it can still survive" {
  var score = Score(), costume = Costume()
  heap(edit costume, 0, 500)
  step(edit score, edit costume, is_led: false, falling: 100)
  expect score.counted() == 0

  heap(edit costume, 0, 1)
  step(edit score, edit costume, is_led: true)
  expect (score.kept(), score.counted()) == (401, 401)
}
