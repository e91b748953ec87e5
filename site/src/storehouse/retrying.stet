// Saving a change that takes long to work out, as a sheet's does.
import widgets/toasts
import ../rules/register { Register }
import ../storehouse

const most_tries = 3

// What other tabs stored while this one was busy reaches it within a few milliseconds of its being
// free. This leaves room for a slow machine, and is still too short for a person to notice.
pub const time_to_hear = 50ms

fn pause_to_hear() {
  // The tab may stay busy for a while after it asks for a pause, and that time mustn't count.
  await sleep(0ms)
  await sleep(time_to_hear)
}

// A busy tab doesn't see what other tabs store, so this pauses to hear from them before it saves,
// and starts again if the register has changed. Gives false if it had changed every time.
pub fn change_slowly<E>(summary: Str, make: pure fn(Register) -> Register fails E) -> Bool fails E {
  for _ in 0..most_tries {
    seen = copy storehouse.register
    made = make(seen)
    await pause_to_hear()
    is_saved = storehouse.change(summary, it => {
      if it != seen { return false }
      it = made
      true
    })

    if is_saved { return true }
  }

  // The person may have left the screen that would have told them.
  toasts.show("That change wasn't saved, since another tab kept saving meanwhile.", kind: :error)
  false
}
