// Keeps her progress in the browser, and tells her when the saved text is damaged.
import storage
import widgets/toasts
import ../play/progress { Progress }
import ../play/salvage { notice_at_saving, read_progress, salvage_from }

const saved_key = "house-in-heat"

// What's salvaged stands in for a damaged text. At her next save it takes that text's place, and
// the slot keeps the text aside.
var salvaged = if saved_text() is some(text) { salvage_from(text) } else { none }
live slot = storage.slot(saved_key, @salvaged?.progress else Progress {}, from_text: read_progress)

// A damaged text that she needn't be told about again.
var known_damage = if @salvaged is none { none } else { saved_text() }

pub live progress = @slot.value

task own_up { warn(@salvaged?.notice()) }

// The text may have been damaged since the page opened, and this is about to set it aside.
pub fn change(make_change: pure fn(edit Progress)) {
  @slot.read_again()
  damaged = if @slot.is_unreadable { saved_text() } else { none }
  warn(notice_at_saving(damaged, @known_damage))
  @known_damage = damaged
  @slot.change(make_change)
}

fn saved_text() -> Text? { Storage.get(:local, saved_key) }

fn warn(notice: Text?) {
  if notice is some(words) { toasts.show(words, kind: :warning, duration: 0s) }
}
