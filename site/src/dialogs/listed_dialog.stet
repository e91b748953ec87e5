import ../rules/entry { Unfinished }
import ../rules/finds { Id }
import ../rules/register { Listed, Refusal, Seen, seen_in }
import ../storehouse
import ./frame { DialogFrame }

// What a dialog's fields start with: the record that has this id, or else the blank one.
pub fn record_or<T: Listed>(id: Id?, blank: T) -> T {
  seen_in(T.list_in(storehouse.register), id)?.record else blank
}

// Edits the layer, box, clay or form that has this id, or else adds one. Its children are the
// fields that fill in `typed`, and `read` makes a record of that, or says what it still needs.
pub view ListedDialog<T: Listed>(
  id: Id?,
  edit typed: T,
  read: fn(T) -> T fails Unfinished,
  save: later nonblocking fn(Seen<T>?, T) -> Id fails Refusal,
  remove: later nonblocking fn(Seen<T>) fails Refusal,
  children: view(),
  on.saved: Id,
  on.close,
) {
  var opened = seen_in(T.list_in(storehouse.register), id)
  var problem: Text? = none

  fn save_and_close() {
    saved = save(@opened, read(@typed)) catch failure {
      @problem = match failure {
        Unfinished(unfinished) => unfinished.advice
        Refusal(refusal) => refusal.explanation()
      }

      return
    }

    on.saved(saved)
    on.close()
  }

  fn remove_and_close(known: Seen<T>) {
    remove(known) catch refusal {
      @problem = refusal.explanation()
      return
    }

    on.close()
  }

  <DialogFrame
    title="{if id is none { "Add a" } else { "Edit" }} {T.kind.name}"
    problem={@problem}
    on.save={save_and_close()}
    on.close={on.close()}
  >
    children()
    view buttons() {
      if @opened is some(known) {
        <button type="button" class="ghost danger" on.click={remove_and_close(known)}>
          "Remove"
        </button>
      }
      <button class="primary">"Save {T.kind.name}"</button>
    }
  </DialogFrame>
}
