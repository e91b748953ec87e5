import unicode { trim }
import ../changes
import ../rules/entry { Unfinished }
import ../rules/finds { Id, StorageBox }
import ./listed_dialog { ListedDialog, record_or }

// Edits the box that has this id, or else adds one.
pub view BoxDialog(id: Id? = none, on.saved: Id, on.close) {
  var typed = record_or(id, StorageBox { label: "", rack: "", shelf: "" })

  <ListedDialog
    id={id}
    typed={edit @typed}
    read={read_box}
    save={changes.save_box}
    remove={changes.remove_box}
    on.saved={on.saved(value)}
    on.close={on.close()}
  >
    <div class="fields">
      <label>"Box label" <input value={edit @typed.label}/></label>
      <label>"Rack" <input value={edit @typed.rack}/></label>
      <label>"Shelf" <input value={edit @typed.shelf}/></label>
    </div>
  </ListedDialog>
}

fn read_box(typed: StorageBox) -> StorageBox {
  box = StorageBox { label: trim(typed.label), rack: trim(typed.rack), shelf: trim(typed.shelf) }
  if box.label == "" or box.rack == "" or box.shelf == "" {
    fail Unfinished { advice: "Give the box's label, its rack and its shelf." }
  }

  box
}
