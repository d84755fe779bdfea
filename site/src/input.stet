// What the page tells the world between steps, and what it asks of it.
part of world

// A place runs from (0, 0) to (1, 1) across the window. `want_bale` is a `new_bale`, unless the
// player has to be asked first.
pub type Input =
  | point(Vec2)
  | press
  | release
  | choose(Tool)
  | undo
  | want_bale
  | new_bale
  | look_at(F32?)

pub fn World.apply(edit self, input: Input) {
  // A costume that the player has worked on, and that has no score yet, only goes if they agree.
  spec is_held_back =
    input is :want_bale and old @player.has_dressed and old @parade.verdict is none
  spec opens_bale = input is :want_bale | :new_bale and not is_held_back
  claim (@bales_opened != old @bales_opened) == opens_bale
  claim @player.must_ask == (old @player.must_ask or is_held_back)
  claim if is_held_back {
    identical(@bear, old @bear) and @player.tool == old @player.tool
  }

  // Short of taking a new bale, nothing that the player does takes a straw off the bear.
  claim opens_bale or hand.keeps_straws_on(old @bear, @bear)

  // Nor does it wipe the trail, the score or the lanterns.
  claim if not opens_bale {
    hand.keeps_trail(old @bear, @bear)
      and identical(@parade, old @parade)
      and identical(@crowd, old @crowd)
  }

  // A new bale empties the purse and reopens the doors, but keeps the best.
  claim @contest.best == old @contest.best
  claim if opens_bale {
    @parade.purse.total() == 0
      and every door: Door { @parade.purse.is_asking(door) }
      and not (@contest.was_helped or @contest.has_set_best)
  } else {
    identical(@contest, old @contest)
  }

  // The twine only changes in the player's hand, or when there's a new bale.
  claim @bear.costume.twine == old @bear.costume.twine or match input {
    :point(_) | :look_at(_) | :choose(_) => false
    :press => old @player.tool is :untie
    :release => old @player.hand.grasp is :drawing(_) | :hauling(_)
    :undo => (old @player).can_undo(old @bear)
    :want_bale | :new_bale => opens_bale
  }

  // Undo goes back by one change or snap, unless there's a drag or a question under way.
  spec remembered = old @player.hand.history
  claim if input is :undo {
    if not (old @player.hand.is_down or old @player.must_ask)
        and remembered.can_go_back(old @bear.costume.twine) {
      history.went_back(remembered, old @bear.costume.twine, @player.hand.history, @bear.costume)
    } else {
      identical(self, old self)
    }
  }

  // It moves no straw, wins back no snapped twine, and changes at most one loop and nothing else.
  claim if input is :undo {
    identical(self, World { ..old self, bear: @bear, player: @player })
      and player.differ_only_in_hand_and_mishaps(old @player, @player)
      and @bear.costume.seats == old @bear.costume.seats
      and @bear.costume.twine.snapped == old @bear.costume.twine.snapped
      and differ_by_one_loop(old @bear.costume.twine.loops, @bear.costume.twine.loops)
  }

  // The Undo that meets a snap changes nothing on the bear, and no other says anything.
  claim if input is :undo and (old @player).can_undo(old @bear) {
    if remembered.entries[@player.hand.history.entries.size] is :snap {
      identical(@bear, old @bear) and @player.mishaps == old @player.mishaps + [:snap_stays]
    } else {
      @player.mishaps == old @player.mishaps
    }
  }

  // Watch and a new bale leave nothing to take back, and the map and the other tools lose nothing.
  claim if opens_bale or input is :choose(:watch) {
    @player.hand.history.entries.is_empty()
  } else {
    input is :press | :release | :undo or @player.hand.history == remembered
  }

  // Any change to the straw or the twine makes the bear the player's, and it stays theirs.
  claim if not opens_bale {
    @player.has_dressed == (old @player.has_dressed or is_dressed_differently(old @bear, @bear))
      and @player.has_led == old @player.has_led
  }

  // The villagers finish dressing a bear that the player left alone, and dance any other as it is.
  claim if input is :choose(:watch) and old @player.tool is not :watch {
    if old @show.act is :dressing(_) and not @player.owns_bear() {
      identical(@show, old @show)
    } else {
      @show.act is :dancing
    }
  }

  match input {
    :point(place) => @player.point(place, @camera())
    :press => {
      if @player.tool is :watch {
        @choose(if @show.act is :dressing(_) { :heap } else { :dance })
      }

      @player.press(edit @bear)
    }
    :release => @player.release(edit @bear, @camera())
    :look_at(x) => @cameras.gaze = x
    :choose(tool) => @choose(tool)
    :undo => @player.undo(edit @bear)
    :want_bale if @player.has_dressed and @parade.verdict is none => @player.ask_about_bale()
    :want_bale | :new_bale => {
      @start_over()
      @choose(:heap)
    }
  }
}

spec fn differ_by_one_loop(before: [Loop], after: [Loop]) -> Bool {
  before == after
    or (any index in 0..after.size { after.without(index) == before })
    or any index in 0..before.size {
      after == before.without(index)
        or (after.size == before.size and after.without(index) == before.without(index))
    }
}

fn World.choose(edit self, tool: Tool) {
  is_handed_over = tool is :watch and @player.tool is not :watch
  if is_handed_over and (@player.owns_bear() or @show.act is not :dressing(_)) {
    @show = Show(:dancing)
  }

  @player.choose(tool)
}

pub fn World.set_window(edit self, window: Window) { @cameras.window = window }

// Returns what has gone wrong since it was last asked.
pub fn World.take_mishaps(edit self) -> List<Mishap> { @player.take_mishaps() }

// Returns whether a new bale has been held back since the last call, until the player agrees to it.
pub fn World.take_question(edit self) -> Bool { @player.take_question() }

// Takes in a best that was saved by an earlier visit, or by another tab.
pub fn World.recall_best(edit self, saved: Size) {
  claim identical(self, World { ..old self, contest: @contest })
  claim @contest.best == max(old @contest.best, saved)
  claim @contest.was_helped == old @contest.was_helped
  claim @contest.has_set_best == old @contest.has_set_best

  @contest.recall(saved)
}
