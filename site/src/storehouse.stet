// The register that's saved in this browser. Every change goes through here, and can be undone.
import json { Json }
import storage
import extra/undo { History }
import widgets/toasts
import ./example { example_register }
import ./rules/groups { groups_in }
import ./rules/origins { Origins }
import ./rules/register { Register }
import ./rules/save_trail { SaveTrail }
import ./rules/stamps { new_stamp }
import ./unreadable

pub const storage_key = "pottery-register"

pub data Contents is Json {
  register: Register,
  is_example: Bool = false,
  origins: Origins = Origins(),
  saves: SaveTrail = SaveTrail(),
}

// If a register has been saved here, any ticks by number may be its own. So the example that stands
// in for it, when it can't be read, has a stamp.
var example_origins = if Storage.keys(:unsent).any(key => key.starts_with(storage_key)) {
  Origins.all_from(0)
} else {
  Origins()
}

// The area :unsent is the one that outlasts a crash of the browser.
live saved = storage.slot(
  storage_key,
  Contents { register: example_register(), is_example: true, origins: @example_origins },
  area: :unsent,
  shows_notice: false,
  on.outside_change: hear_other_tab(),
)

// The saves up to this tab's latest.
var own_saves = SaveTrail()
pub var is_overwritten = false

// Once another tab has saved, an undo here would erase its work, so the history is forgotten.
fn hear_other_tab() {
  @history.clear()
  if @saved.value.saves.leave_out(@own_saves) {
    @is_overwritten = true
    @own_saves = SaveTrail()
  }
}

pub fn dismiss_overwritten() { @is_overwritten = false }

// The contents at one time, and the change that led to them.
data Version { contents: Contents, summary: Text }

var history = History<Version>.new(max_steps: 50)
var last_summary = ""

pub live contents = @saved.value
pub live register = @saved.value.register
pub live origins = @saved.value.origins
pub live groups = groups_in(@register)
pub live layers = @register.layers.map((id, it) => (id, it)).sorted_by(((_, it)) => it.order())
pub live digs = @layers.group_by(((_, it)) => it.dig_key())
pub live boxes = @register.boxes.map((id, it) => (id, it)).sorted_by(((_, it)) => it.order())
pub live clays = @register.clays.map((id, it) => (id, it))
pub live forms = @register.forms.map((id, it) => (id, it)).sorted_by(((_, it)) => it.order())
pub live is_example = @saved.value.is_example
pub live is_untouched_example = @is_example and @register == example_register()

// After a failed save, the slot no longer follows what's stored.
pub live may_be_unreadable = @saved.is_unreadable or @saved.has_failed
pub live has_save_failed = @saved.has_failed
pub live can_undo = @history.can_undo()
pub live can_redo = @history.can_redo()

// Makes a change, and tells the person its summary. If it fails, nothing is saved.
pub fn change<R: Owned, E>(summary: Str, make: pure fn(edit Register) -> R fails E) -> R fails E {
  stamp = new_stamp()
  (before, answer) = save(contents => {
    earlier = copy contents
    made = make(edit contents.register)
    contents.origins.follow(earlier.register, contents.register, stamp)
    (earlier, made)
  })

  remember(before, summary)
  answer
}

const most_tries = 3

// What other tabs stored while this one was busy reaches it within a few milliseconds of its being
// free. This leaves room for a slow machine, and is still too short for a person to notice.
pub const time_to_hear = 50ms

fn pause_to_hear() {
  // The tab may stay busy for a while after it asks for a pause, and that time mustn't count.
  await sleep(0ms)
  await sleep(time_to_hear)
}

// For a change that takes long to work out. A busy tab doesn't see what other tabs store, so this
// pauses to hear from them before it saves, and starts again if the register has changed. Gives
// false if it had changed every time.
pub fn change_slowly<E>(summary: Str, make: pure fn(Register) -> Register fails E) -> Bool fails E {
  for _ in 0..most_tries {
    seen = copy @register
    made = make(seen)
    await pause_to_hear()
    is_saved = change(summary, it => {
      if it != seen { return false }
      it = made
      true
    })

    if is_saved { return true }
  }

  // The person may have left the screen that would have told them.
  toasts.show("That change wasn't saved, since another tab kept saving meanwhile.", kind: :error)
  false
}

// The pieces all count as new, unless this changes nothing.
pub fn replace_all(register: Register, is_example: Bool, summary: Str) {
  stamp = new_stamp()
  before = save(contents => {
    earlier = replace(edit contents, Contents { ..contents, register, is_example })
    if contents != earlier { contents.origins = Origins.all_from(stamp) }
    earlier
  })

  remember(before, summary)
}

// A tab whose save has failed doesn't hear of other tabs' saves. `set` would write over them, and
// `change` won't.
fn save<R: Owned, E>(make: pure fn(edit Contents) -> R fails E) -> R fails E {
  stamp = new_stamp()
  answer = @saved.change(contents => {
    earlier = copy contents
    made = make(edit contents)

    // An undo brings back older contents, but is a new save.
    contents.saves = earlier.saves
    if contents != earlier { contents.saves.add(stamp) }
    made
  })

  shown = @saved.value
  if shown.saves.latest() == stamp { @own_saves = shown.saves }
  if @saved.has_failed and unreadable.move_aside() { save_afresh(shown) }
  unreadable.look()
  answer
}

// This writes over whatever is stored, so it's only for a place that has just been emptied.
pub fn save_afresh(shown: Contents) { @saved.set(shown) }

fn remember(before: Contents, summary: Str) {
  if before == @saved.value { return }
  @history.record(Version { contents: before, summary: @last_summary })
  @last_summary = summary
  if @saved.has_failed {
    toasts.show("That change couldn't be saved in this browser.", kind: :error)
  } else {
    toasts.show(summary, kind: :success)
  }
}

pub fn undo_change() {
  var version = Version { contents: @saved.value, summary: @last_summary }
  if not @history.undo(edit version) { return }
  toasts.show("Undone: {@last_summary}")
  restore(version)
}

pub fn redo_change() {
  var version = Version { contents: @saved.value, summary: @last_summary }
  if not @history.redo(edit version) { return }
  toasts.show("Redone: {version.summary}")
  restore(version)
}

fn restore(version: Version) {
  save(it => it = version.contents)
  @last_summary = version.summary
}
