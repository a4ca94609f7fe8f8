// The saved game, which every tab shares.
import json
import storage
import widgets/toasts
import ./canyon { Canyon, Number }
import ./travels { Travels, Visit }

const save_key = "jackalope.travels"

live slot = storage.slot(save_key, Travels(), from_text: travels.read_save)
pub live progress = @slot.value

task report_damage {
  text = Storage.get(:local, save_key) else return
  if json.try_decode<Travels>(text) is none {
    notice = "Some of your saved game couldn’t be read, so those canyons start afresh."
    toasts.show(notice, kind: :warning, duration: 0s)
  }
}

// Changes a canyon's visit in the newest save, which another tab may have written. If `is_kept`
// accepts the outcome, that becomes the last canyon played. Otherwise the save is left as it is.
pub fn change<R: Owned>(
  place: Canyon,
  make_change: pure fn(edit Visit) -> R,
  is_kept: pure fn(R) -> Bool,
) -> R {
  @slot.change(it => {
    var changed = it.visit(place)
    outcome = make_change(edit changed)
    if is_kept(outcome) { it.record(place.number, changed) }
    outcome
  })
}

pub fn start_over(number: Number) { @slot.change(it => it.start_over(number)) }
