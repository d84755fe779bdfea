// What the page says about the world, in words and numbers.
import ./play/hand { Tool }
import ./play/parade { Verdict }
import ./rules/bale
import ./rules/grip
import ./rules/purse { Purse }
import ./rules/twine
import ./street
import ./world { World }

const loose_straw_warning = "Nothing is tied on, so the first stamps will shake it all off."

// `spare_twine` is in millimeters, and `progress` runs from 0 to 1 along the street. Each door has
// an entry in `gifts`, and `doorstep` says how things stand at the one where the bear is.
pub data Report {
  tool: Tool,
  can_undo: Bool,
  worn: Int,
  on_street: Int,
  spare_twine: Int,
  lanterns: Int,
  purse: Int,
  gifts: List<Size?>,
  doorstep: Text?,
  trail: List<Int>,
  progress: F32,
  hint: Text,
  verdict: Verdict?,
  takings: Text?,
  best: Size,
  has_set_best: Bool,
}

pub fn Report.new(world: World) -> Report {
  spec worn = world.bear.costume.seats.count(seat => seat is not none)
  claim result.worn == worn and result.on_street == bale.size - worn
  claim result.spare_twine
    == twine.given - world.bear.costume.twine.in_loops() - world.bear.costume.twine.snapped
  claim result.verdict == world.parade.verdict
  claim result.best == world.contest.best
  claim result.purse == world.parade.purse.total() and result.gifts == world.parade.purse.gifts

  // Dance warns just when the bear wears straw, and none of it is inside a loop.
  spec is_any_tied = any cord in world.bear.costume.twine.loops {
    any place in world.bear.costume.seats { place is some(seat) and grip.goes_round(cord, seat) }
  }

  claim (result.hint == loose_straw_warning)
    == (world.player.tool is :dance and worn > 0 and not is_any_tied)

  costume = world.bear.costume
  Report {
    tool: world.player.tool,
    can_undo: world.player.can_undo(world.bear),
    worn: costume.worn,
    on_street: costume.on_street,
    spare_twine: costume.twine.spare,
    lanterns: world.crowd.following,
    purse: world.parade.purse.total(),
    gifts: world.parade.purse.gifts,
    doorstep: doorstep_of(world.parade.purse),
    trail: parade.trail(world.bear),
    progress: (world.bear.dancer.at.x / street.length).clamp(0, 1),
    hint: hint_for(world),
    verdict: world.parade.verdict,
    takings: takings_of(world.parade.purse),
    best: world.contest.best,
    has_set_best: world.contest.has_set_best,
  }
}

// What the card says of the best, if there is one.
pub fn Report.standing(self) -> Text? {
  if @has_set_best { "A new best!" } else if @best > 0 { "Best {@best}p" } else { none }
}

fn doorstep_of(earned: Purse) -> Text? {
  if earned.collection is not none { return none }
  door = try earned.doorstep
  if earned.gift(door) is some(pence) { return "Paid {pence}p" }
  "{earned.danced / purse.whole_move} of {door.asked} {door.move.name}s"
}

// Where the pennies in a closed purse came from.
fn takings_of(earned: Purse) -> Text? {
  collection = try earned.collection
  doors = earned.doors_paid().with_noun("door", "doors")
  lanterns = collection.lanterns.with_noun("lantern", "lanterns")
  "{earned.from_doors()}p from {doors} and {collection.pence}p from {lanterns}."
}

fn hint_for(world: World) -> Str {
  costume = world.bear.costume
  if world.player.tool is :dance
      and costume.worn > 0
      and costume.twine.loops.all(cord => cord.held == 0) {
    return loose_straw_warning
  }

  if world.player.hand.grasp is :hauling(haul) {
    is_tight = world.player.hand.effort(haul, world.bear) >= 1
    return if is_tight { "That's tight! Let go before it snaps." } else { "Keep pulling…" }
  }

  match world.player.tool {
    :heap => "Hold and rub over the figure to heap straw on it. Then tie it on."
    :tie => "Draw twine across a limb and pull. Drag a pale loop to tighten it again."
    :untie => "Touch a loop to take its twine back."
    :dance if world.parade.verdict is not none =>
      "Dance on, or take a new bale and try to do better."
    :dance if world.parade.purse.asker()?.move == :stamp =>
      "Drag up toward the houses, and hold, to stamp on the spot."
    :dance if world.parade.purse.asker()?.move == :spin =>
      "Drag far up toward the houses, and hold, to spin on the spot."
    :dance => "Drag to lead the bear to the doors and the bonfire. Drag toward the houses to stamp, and farther to spin for lanterns."
    :watch if world.show.act is :dressing(_) => "The villagers are dressing a new bear."
    :watch if world.show.act is :reviewing => "The trail shows where the costume gave way."
    :watch if world.show.act is :over => "Take a new bale to start another bear."
    :watch => "Drag to lead the bear yourself, or take a new bale and dress your own."
  }
}
