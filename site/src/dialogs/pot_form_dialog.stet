import unicode { trim }
import ../changes
import ../rules/finds { Form, Id }
import ../rules/register { Seen, seen_in }
import ../storehouse
import ./frame { DialogFrame, RemoveButton }

// Edits the pot form that has this id, or else adds one.
pub view PotFormDialog(id: Id? = none, on.saved: Id, on.close) {
  var opened = seen_in(storehouse.register.forms, id)
  var typed = @opened?.record else Form { name: "" }
  var problem: Text? = none

  fn save() {
    form = Form { name: trim(@typed.name) }
    if form.name == "" {
      @problem = "Give the form a name."
      return
    }

    saved = changes.save_form(@opened, form) catch refusal {
      @problem = refusal.explanation()
      return
    }

    on.saved(saved)
    on.close()
  }

  fn remove(known: Seen<Form>) {
    changes.remove_form(known) catch refusal {
      @problem = refusal.explanation()
      return
    }

    on.close()
  }

  <DialogFrame
    title={if id is none { "Add a form" } else { "Edit form" }}
    problem={@problem}
    on.save={save()}
    on.close={on.close()}
  >
    <label>"Name" <input placeholder="Such as Bowl or Jar" value={edit @typed.name}/></label>
    view buttons() {
      if @opened is some(known) { <RemoveButton on.click={remove(known)}/> }
      <button class="primary">"Save form"</button>
    }
  </DialogFrame>
}
