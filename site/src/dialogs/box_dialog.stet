import unicode { trim }
import ../changes
import ../rules/finds { Id, StorageBox }
import ../rules/register { Seen, seen_in }
import ../storehouse
import ./frame { DialogFrame, RemoveButton }

// Edits the box that has this id, or else adds one.
pub view BoxDialog(id: Id? = none, on.saved: Id, on.close) {
  var opened = seen_in(storehouse.register.boxes, id)
  var typed = @opened?.record else StorageBox { label: "", rack: "", shelf: "" }
  var problem: Text? = none

  fn save() {
    box = StorageBox {
      label: trim(@typed.label),
      rack: trim(@typed.rack),
      shelf: trim(@typed.shelf),
    }

    if box.label == "" or box.rack == "" or box.shelf == "" {
      @problem = "Give the box's label, its rack and its shelf."
      return
    }

    saved = changes.save_box(@opened, box) catch refusal {
      @problem = refusal.explanation()
      return
    }

    on.saved(saved)
    on.close()
  }

  fn remove(known: Seen<StorageBox>) {
    changes.remove_box(known) catch refusal {
      @problem = refusal.explanation()
      return
    }

    on.close()
  }

  <DialogFrame
    title={if id is none { "Add a box" } else { "Edit box" }}
    problem={@problem}
    on.save={save()}
    on.close={on.close()}
  >
    <div class="fields">
      <label>"Box label" <input value={edit @typed.label}/></label>
      <label>"Rack" <input value={edit @typed.rack}/></label>
      <label>"Shelf" <input value={edit @typed.shelf}/></label>
    </div>
    view buttons() {
      if @opened is some(known) { <RemoveButton on.click={remove(known)}/> }
      <button class="primary">"Save box"</button>
    }
  </DialogFrame>
}
