// Keeps the best purse in this browser.
import json { Json }
import storage
import widgets/toasts
import ../play/crowd
import ../rules/bale
import ../rules/door { Door }
import ../rules/purse

// No parade can earn more than this, so a larger best is nonsense, and could never be beaten.
const fullest_purse =
  Door.all.size * purse.gift_for(bale.size) + purse.collection_for(crowd.size, bale.size)

expect fullest_purse == 360

data Best { pence: Size = 0 } where pence <= fullest_purse
Best is Json

live slot = storage.slot("best", Best {}, shows_notice: false)
pub live saved = @slot.value.pence

// Each best is only tried once, since a browser that can't save would fail in every frame.
var last_tried = 0

pub fn keep(best: Size) {
  if best <= max(@saved, @last_tried) { return }

  @last_tried = best
  @slot.change(it => it.pence = max(it.pence, best))
  if @slot.has_failed {
    toasts.show("Your best couldn't be saved, so it will only last until a reload.")
  }
}
