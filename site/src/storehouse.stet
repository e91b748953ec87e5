// The register that's saved in this browser. Every change goes through here, and can be undone.
import widgets/toasts
import ./example { example_register }
import ./rules/groups { groups_in }
import ./rules/origins { Origins }
import ./rules/register { Register }
import ./rules/stamps { new_stamp }
import ./storehouse/contents { Contents }
import ./storehouse/history
import ./storehouse/slot
import ./storehouse/unreadable

pub live register = slot.value.register
pub live origins = slot.value.origins
pub live groups = groups_in(@register)
pub live is_example = slot.value.is_example
pub live is_untouched_example = @is_example and @register == example_register()
pub live has_save_failed = slot.has_failed

// Makes a change, and tells the person its summary. If it fails, nothing is saved.
pub fn change<R: Owned, E>(summary: Str, make: pure fn(edit Register) -> R fails E) -> R fails E {
  stamp = new_stamp()
  (before, answer) = save(contents => {
    earlier = copy contents
    made = make(edit contents.register)
    contents.origins.follow(earlier.register, contents.register, stamp)
    (earlier, made)
  })

  remember(before, summary)
  answer
}

// The pieces all count as new, unless this changes nothing.
pub fn replace_all(register: Register, is_example: Bool, summary: Str) {
  stamp = new_stamp()
  before = save(contents => {
    earlier = replace(edit contents, Contents { ..contents, register, is_example })
    if contents != earlier { contents.origins = Origins.all_from(stamp) }
    earlier
  })

  remember(before, summary)
}

pub fn undo_change() {
  step = history.step_back(slot.value) else return
  toasts.show("Undone: {step.summary}")
  save(it => it = step.contents)
}

pub fn redo_change() {
  step = history.step_forward(slot.value) else return
  toasts.show("Redone: {step.summary}")
  save(it => it = step.contents)
}

// If a save fails with an unreadable text in its way, that's moved aside, and it's tried again.
fn save<R: Owned, E>(make: pure fn(edit Contents) -> R fails E) -> R fails E {
  answer = slot.change(make)
  shown = copy slot.value
  if slot.has_failed and unreadable.move_aside() { slot.save_afresh(shown) }
  unreadable.look()
  answer
}

fn remember(before: Contents, summary: Str) {
  if before == slot.value { return }
  history.record(before, summary)
  if slot.has_failed {
    toasts.show("That change couldn't be saved in this browser.", kind: :error)
  } else {
    toasts.show(summary, kind: :success)
  }
}
