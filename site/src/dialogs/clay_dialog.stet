import unicode { trim }
import ../changes
import ../rules/entry { Unfinished }
import ../rules/finds { Clay, Id, Tint }
import ../views/labels { ClayLabel }
import ./listed_dialog { ListedDialog, record_or }

// Edits the clay that has this id, or else adds one.
pub view ClayDialog(id: Id? = none, on.saved: Id, on.close) {
  var typed = record_or(id, Clay { name: "", tint: :red })

  <ListedDialog
    id={id}
    typed={edit @typed}
    read={read_clay}
    save={changes.save_clay}
    remove={changes.remove_clay}
    on.saved={on.saved(value)}
    on.close={on.close()}
  >
    <label>"Name" <input value={edit @typed.name}/></label>
    <fieldset>
      <legend>"Color in drawings"</legend>
      <div class="fields">
        for tint in Tint.all {
          <label>
            <input
              type="radio"
              name="tint"
              checked={@typed.tint == tint}
              on.change={@typed.tint = tint}
            />
            <ClayLabel clay={Clay { name: tint.label, tint }}/>
          </label>
        }
      </div>
    </fieldset>
  </ListedDialog>
}

fn read_clay(typed: Clay) -> Clay {
  name = trim(typed.name)
  if name == "" { fail Unfinished { advice: "Give the clay a name." } }
  Clay { name, tint: typed.tint }
}
