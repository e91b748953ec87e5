// The register that's saved in this browser. Every change goes through here, and can be undone.
import json { Json }
import storage
import extra/undo { History }
import widgets/toasts
import ./example { example_register }
import ./rules/groups { groups_in }
import ./rules/register { Register }
import ./ticks
import ./unreadable

pub const storage_key = "pottery-register"

pub data Contents is Json { register: Register, is_example: Bool = false }

// The area :unsent is the one that outlasts a crash of the browser. Once another tab has saved, an
// undo here would erase its work, so the history is forgotten.
live saved = storage.slot(
  storage_key,
  Contents { register: example_register(), is_example: true },
  area: :unsent,
  shows_notice: false,
  on.outside_change: @history.clear(),
)

// The contents at one time, and the change that led to them.
data Version { contents: Contents, summary: Text }

var history = History<Version>.new(max_steps: 50)
var last_summary = ""

pub live contents = @saved.value
pub live register = @saved.value.register
pub live groups = groups_in(@register)
pub live layers = @register.layers.map((id, it) => (id, it)).sorted_by(((_, it)) => it.order())
pub live boxes = @register.boxes.map((id, it) => (id, it)).sorted_by(((_, it)) => it.order())
pub live clays = @register.clays.map((id, it) => (id, it))
pub live is_example = @saved.value.is_example
pub live is_untouched_example = @is_example and @register == example_register()

// After a failed save, the slot no longer follows what's stored.
pub live may_be_unreadable = @saved.is_unreadable or @saved.has_failed
pub live has_save_failed = @saved.has_failed
pub live can_undo = @history.can_undo()
pub live can_redo = @history.can_redo()

// Makes a change, and tells the person its summary. If it fails, nothing is saved.
pub fn change<R: Owned, E>(summary: Str, make: pure fn(edit Register) -> R fails E) -> R fails E {
  (before, answer) = save(contents => {
    earlier = copy contents
    (earlier, make(edit contents.register))
  })

  remember(before, summary)
  answer
}

pub fn replace_all(contents: Contents, summary: Str) {
  remember(save(it => replace(edit it, contents)), summary)
}

// A tab whose save has failed doesn't hear of other tabs' saves. `set` would write over them, and
// `change` won't.
fn save<R: Owned, E>(make: pure fn(edit Contents) -> R fails E) -> R fails E {
  answer = @saved.change(make)
  shown = @saved.value
  if @saved.has_failed and unreadable.move_aside() { save_afresh(shown) }
  unreadable.look()
  answer
}

// This writes over whatever is stored, so it's only for a place that has just been emptied.
pub fn save_afresh(shown: Contents) { @saved.set(shown) }

fn remember(before: Contents, summary: Str) {
  if before == @saved.value { return }
  ticks.follow_renumbering(before.register, @register)
  @history.record(Version { contents: before, summary: @last_summary })
  @last_summary = summary
  if @saved.has_failed {
    toasts.show("That change couldn't be saved in this browser.", kind: :error)
  } else {
    toasts.show(summary, kind: :success)
  }
}

pub fn undo_change() {
  var version = Version { contents: @saved.value, summary: @last_summary }
  if not @history.undo(edit version) { return }
  toasts.show("Undone: {@last_summary}")
  restore(version)
}

pub fn redo_change() {
  var version = Version { contents: @saved.value, summary: @last_summary }
  if not @history.redo(edit version) { return }
  toasts.show("Redone: {version.summary}")
  restore(version)
}

fn restore(version: Version) {
  before = save(it => replace(edit it, version.contents))
  ticks.follow_renumbering(before.register, @register)
  @last_summary = version.summary
}
