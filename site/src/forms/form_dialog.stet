import widgets/dialog { AlertDialog }
import ../rules/finds { Id }

// The frame of every form. A click outside it does nothing, so a slip can't lose what was typed.
pub view FormDialog(
  title: Str,
  problem: Str?,
  children: view(),
  buttons: view(),
  on.save,
  on.close,
) {
  <AlertDialog class="form-dialog" aria-label={title} on.close={on.close()}>
    <form on.submit={on.save()}>
      <h2>{title}</h2>
      children()
      if problem is some(message) { <p class="alert danger" role="alert">{message}</p> }
      <footer>
        <button type="button" class="ghost" on.click={on.close()}>"Close"</button>
        buttons()
      </footer>
    </form>
  </AlertDialog>
}

pub view RemoveButton(...button) {<button type="button" class="ghost danger" ...>"Remove"</button>}

// The record that a form starts from, which is none for a form that adds one.
pub fn existing<T: Copy + Owned>(records: Map<Id, T>, id: Id?) -> T? { copy records.get(try id) }
