// The page's one way in to the world. This module and all that it imports run as WebAssembly, where
// thousands of small vectors cost much less than they do in JavaScript.
import ./camera { Window }
import ./play/hand { Mishap }
import ./report { Report }
import ./scene/scene { Scene }
import ./world { Input, World }

// Being unique keeps the world in WebAssembly's memory, so that it isn't copied at each call.
pub unique type Engine { world: World }

// `must_ask` is whether a new bale is waiting for the player to agree to it.
pub data Update { scene: Scene, report: Report, mishaps: List<Mishap>, must_ask: Bool }

export fn Engine.new() -> Engine { Engine { world: World() } }

export fn Engine.recall_best(edit self, saved: Size) { @world.recall_best(saved) }

// `aspect` is the window's width over its height. The header has `covered` that share of it, and
// the footer has `covered_below` that share.
export fn Engine.advance(
  edit self,
  aspect: F32,
  inputs: [Input],
  steps: Size,
  covered: F32 = 0,
  covered_below: F32 = 0,
) -> Update {
  @world.set_window(Window { aspect, covered, covered_below })
  for input in inputs { @world.apply(input) }
  for _ in 0..steps { @world.step() }
  mishaps = @world.take_mishaps()
  must_ask = @world.take_question()
  Update { scene: Scene(@world), report: Report(@world), mishaps, must_ask }
}
