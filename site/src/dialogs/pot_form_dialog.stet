import unicode { trim }
import ../changes
import ../rules/entry { Unfinished }
import ../rules/finds { Form, Id }
import ./listed_dialog { ListedDialog, record_or }

// Edits the pot form that has this id, or else adds one.
pub view PotFormDialog(id: Id? = none, on.saved: Id, on.close) {
  var typed = record_or(id, Form { name: "" })

  <ListedDialog
    id={id}
    typed={edit @typed}
    read={read_form}
    save={changes.save_form}
    remove={changes.remove_form}
    on.saved={on.saved(value)}
    on.close={on.close()}
  >
    <label>"Name" <input placeholder="Such as Bowl or Jar" value={edit @typed.name}/></label>
  </ListedDialog>
}

fn read_form(typed: Form) -> Form {
  name = trim(typed.name)
  if name == "" { fail Unfinished { advice: "Give the form a name." } }
  Form { name }
}
