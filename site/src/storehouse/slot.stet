// The register's place in the browser's storage, which all the tabs share.
import storage
import ../example { example_register }
import ../rules/origins { Origins }
import ../rules/stamps { new_stamp }
import ./collisions
import ./contents { Contents, storage_key }
import ./history

// If a register has been saved here, any ticks by number may be its own. So the example that stands
// in for it, when it can't be read, has a stamp.
var example_origins = if Storage.keys(:unsent).any(key => key.starts_with(storage_key)) {
  Origins.all_from(0)
} else {
  Origins()
}

// The area :unsent is the one that outlasts a crash of the browser.
live saved = storage.slot(
  storage_key,
  Contents { register: example_register(), is_example: true, origins: @example_origins },
  area: :unsent,
  shows_notice: false,
  on.outside_change: hear_other_tab(),
)

pub live value = @saved.value
pub live has_failed = @saved.has_failed

// After a failed save, the slot no longer follows what's stored.
pub live may_be_unreadable = @saved.is_unreadable or @saved.has_failed

// Once another tab has saved, an undo here would erase its work, so the history is forgotten.
fn hear_other_tab() {
  history.forget()
  collisions.note_other_save(@saved.value.saves)
}

// A tab whose save has failed doesn't hear of other tabs' saves. `set` would write over them, and
// `change` won't.
pub fn change<R: Owned, E>(make: pure fn(edit Contents) -> R fails E) -> R fails E {
  stamp = new_stamp()
  answer = @saved.change(it => {
    earlier = copy it
    made = make(edit it)

    // An undo brings back older contents, but is a new save.
    it.saves = earlier.saves
    if it != earlier { it.saves.add(stamp) }
    made
  })

  if @saved.value.saves.latest() == stamp { collisions.note_own_save(@saved.value.saves) }
  answer
}

// This writes over whatever is stored, so it's only for a place that has just been emptied.
pub fn save_afresh(shown: Contents) { @saved.set(shown) }
