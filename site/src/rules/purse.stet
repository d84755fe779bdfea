// What the doors and the followers have paid, and the figure that's being danced for the next gift.
import ./bale { Count }
import ./costume { Costume }
import ./door { Door }

// Dancing is measured in millionths of a move, since a step only spins the bear a little way.
pub const whole_move = 1_000_000

// It takes this many straws to earn a penny from a door, and from a follower with a lantern.
const straws_for_door_penny = 100
const straws_for_lantern_penny = 1000

// What a door pays for the straws that stayed on throughout its figure.
pub fn gift_for(straws: Size) -> Size { straws / straws_for_door_penny }

// What the followers pay for the straws that never fell.
pub fn collection_for(lanterns: Size, kept: Count) -> Size {
  lanterns * kept / straws_for_lantern_penny
}

// One step of the dance: the door whose doorstep it ended on, and how far the bear was `spun`.
pub data Step { doorstep: Door?, is_firm_stamp: Bool = false, spun: Size = 0 }

// What the followers gave at the bonfire, and how many lanterns they had.
pub data Collection { lanterns: Size, pence: Size }

// Each door has an entry in `gifts`, which is none until it has paid. `danced` is how much has been
// done of the figure at `doorstep`. Once that has begun, `stayed` says which straws have been on
// the bear throughout it. The `collection` closes the purse.
pub type Purse {
  pub readonly gifts: List<Size?>,
  pub readonly collection: Collection? = none,
  pub readonly doorstep: Door? = none,
  pub readonly danced: Size = 0,
  pub readonly stayed: List<Bool>,
} where gifts.size == Door.all.size and stayed.size == bale.size
  // A figure is only under way at a door that's asking for it.
  claim @danced == 0
    or (@collection is none and @doorstep is some(door) and @gifts[Int(door)] is none)
  claim every method { keeps_payments(old self, self) }

// Nobody pays twice, or takes anything back, and nobody pays into a purse that's closed.
pub spec fn keeps_payments(before: Purse, after: Purse) -> Bool {
  is_closed = before.collection is not none
  (not is_closed or after.collection == before.collection) and every index, gift in before.gifts {
    (gift is none and not is_closed) or after.gifts[index] == gift
  }
}

pub fn Purse.new() -> Purse {
  claim result.collection is none and result.danced == 0
  claim every gift in result.gifts { gift is none }

  Purse { gifts: List.filled(Door.all.size, none), stayed: List.filled(bale.size, false) }
}

pub fn Purse.gift(self, door: Door) -> Size? { @gifts[Int(door)] }

pub fn Purse.doors_paid(self) -> Int { @gifts.count(gift => gift is not none) }

pub fn Purse.from_doors(self) -> Int { @gifts.sum(gift => gift else 0) }

pub fn Purse.total(self) -> Int {
  claim result
    == (@gift(:first) else 0)
      + (@gift(:second) else 0)
      + (@gift(:third) else 0)
      + (@gift(:fourth) else 0)
      + (@gift(:fifth) else 0)
      + (@collection?.pence else 0)

  @from_doors() + (@collection?.pence else 0)
}

pub fn Purse.is_asking(self, door: Door) -> Bool {
  claim result == (@gifts[Int(door)] is none and @collection is none)

  @collection is none and @gift(door) is none
}

// The door that's asking the bear for a figure, where it stands now.
pub fn Purse.asker(self) -> Door? {
  door = try @doorstep
  if @is_asking(door) { door } else { none }
}

// How much of a figure a step goes on from. Leaving a doorstep wipes it.
pub spec fn carried(before: Purse, step: Step) -> Int {
  if step.doorstep == before.doorstep { before.danced } else { 0 }
}

// How much of a door's figure has been danced after a step. Only the move that it asks for counts,
// and only on its doorstep.
pub spec fn danced_for(door: Door, before: Purse, step: Step) -> Int {
  if step.doorstep != door or not before.is_asking(door) { return 0 }
  carried(before, step) + match door.move {
    :stamp => if step.is_firm_stamp { 1_000_000 } else { 0 }
    :spin => step.spun
  }
}

// What a step that ends in this costume does to the purse.
pub spec fn follows(before: Purse, step: Step, costume: Costume, after: Purse) -> Bool {
  after.doorstep == step.doorstep and every door: Door {
    danced = danced_for(door, before, step)
    is_finished = danced >= door.asked * 1_000_000
    gift = if is_finished { some(after.stayed.count(it => it) / 100) } else { before.gift(door) }
    after.gift(door) == gift
      and (step.doorstep != door or after.danced == if is_finished { 0 } else { danced })
      and (danced == 0 or every id, place in costume.seats {
        after.stayed[id]
          == (place is not none and (carried(before, step) == 0 or before.stayed[id]))
      })
  }
}

// Once a figure has begun, every straw that it may yet be paid for is on the bear.
pub spec fn counts_only_worn(purse: Purse, costume: Costume) -> Bool {
  purse.danced == 0
    or every id, place in costume.seats { place is not none or not purse.stayed[id] }
}

// Whatever the step was, a figure that goes on never wins back a straw that it has lost. A door
// that pays has the bear on its doorstep, and only pays for straws that are on it and were never
// lost.
pub spec fn pays_for_no_fallen_straw(before: Purse, costume: Costume, after: Purse) -> Bool {
  goes_on = before.danced > 0 and after.doorstep == before.doorstep
  (not goes_on or every id in 0..bale.size { before.stayed[id] or not after.stayed[id] })
    and every door: Door {
      if before.gift(door) is none and after.gift(door) is some(pence) {
        after.doorstep == door
          and pence * 100 <= after.stayed.count(it => it)
          and every id, place in costume.seats { place is not none or not after.stayed[id] }
      }
    }
}

// Notes a step, and what the bear was wearing at the end of it. Returns the door, if it has paid.
pub fn Purse.note(edit self, step: Step, costume: Costume) -> Door? {
  claim follows(old self, step, costume, self)
  claim counts_only_worn(self, costume) and pays_for_no_fallen_straw(old self, costume, self)
  claim @collection == old @collection

  if step.doorstep != @doorstep { (@doorstep, @danced) = (step.doorstep, 0) }
  door = try @asker()
  has_begun = @danced > 0
  for id, place in costume.seats {
    @stayed[id] = place is not none and (@stayed[id] or not has_begun)
  }

  @danced += if door.move is :spin { step.spun } else { Int(step.is_firm_stamp) * whole_move }
  if @danced < door.asked * whole_move { return none }

  @gifts[Int(door)] = gift_for(@stayed.count(it => it))
  @danced = 0
  door
}

// The followers pay for the straws that never fell, unless they already have.
pub fn Purse.close(edit self, lanterns: Size, kept: Count) {
  claim if old @collection is none {
    @collection is some(given)
      and given.lanterns == lanterns
      and given.pence * 1000 <= lanterns * kept < (given.pence + 1) * 1000
  }

  claim identical(self, Purse { ..old self, collection: @collection, danced: 0 })

  if @collection is none {
    @collection = Collection { lanterns, pence: collection_for(lanterns, kept) }
  }

  @danced = 0
}
