// Which straws the bear has been led in, and which of those have never fallen since.
import ./bale { Count }
import ./costume { Costume }

pub type Fate = uncounted | kept | lost

// What one step makes of a straw. It may have been led in at the start, and be worn at the end.
pub spec fn fate_after(before: Fate, is_led_in: Bool, is_worn: Bool) -> Fate {
  if before is :uncounted and not is_led_in { return :uncounted }
  if is_worn and before is not :lost { :kept } else { :lost }
}

// Each straw of the bale has one entry in `fates`.
pub type Score { pub readonly fates: List<Fate> } where fates.size == bale.size

pub fn Score.new() -> Score {
  claim every fate in result.fates { fate is :uncounted }

  Score { fates: List.filled(bale.size, :uncounted) }
}

pub fn Score.kept(self) -> Count { @fates.count(fate => fate is :kept) }

pub fn Score.counted(self) -> Count {
  claim result >= @kept()

  @fates.count(fate => fate is not :uncounted)
}

// A straw joins the count once, when the bear is first led in it.
pub fn Score.lead_in(edit self, costume: Costume) {
  claim every id, before in old @fates {
    joins = before is :uncounted and costume.seats[id] is not none
    @fates[id] == if joins { :kept } else { before }
  }

  for id, place in costume.seats {
    if place is not none and @fates[id] is :uncounted { @fates[id] = :kept }
  }
}

// A counted straw that has come off is lost for good.
pub fn Score.note_falls(edit self, costume: Costume) {
  claim every id, before in old @fates {
    has_fallen = before is not :uncounted and costume.seats[id] is none
    @fates[id] == if has_fallen { :lost } else { before }
  }

  for id, place in costume.seats {
    if place is none and @fates[id] is :kept { @fates[id] = :lost }
  }
}
