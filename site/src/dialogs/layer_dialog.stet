import text_search
import unicode { trim }
import widgets/combobox { Combobox }
import ../changes
import ../lists
import ../rules/entry { Unfinished }
import ../rules/finds { Id, Layer }
import ../rules/naming { single_spaced }
import ./listed_dialog { ListedDialog, record_or }

// Edits the layer that has this id, or else adds one.
pub view LayerDialog(id: Id? = none, on.saved: Id, on.close) {
  var typed = record_or(id, Layer { dig: "", name: "" })
  live digs = Set.of(lists.layers.map(it => single_spaced(it.record.dig)))
    .filter(dig => text_search.contains(dig, single_spaced(@typed.dig)))
    .keys()

  <ListedDialog
    id={id}
    typed={edit @typed}
    read={read_layer}
    save={changes.save_layer}
    remove={changes.remove_layer}
    on.saved={on.saved(value)}
    on.close={on.close()}
  >
    <div class="fields">
      <label>
        "Dig"
        <Combobox
          aria-label="Dig"
          text={@typed.dig}
          options={@digs}
          no_options=""
          on.input={@typed.dig = value}
          on.pick={@typed.dig = value}
        >
          view row(dig) { {dig} }
        </Combobox>
      </label>
      <label>"Layer name or number" <input value={edit @typed.name}/></label>
    </div>
    <label>"Description (optional)" <input value={edit @typed.description}/></label>
  </ListedDialog>
}

fn read_layer(typed: Layer) -> Layer {
  (dig, name) = (trim(typed.dig), trim(typed.name))
  if dig == "" or name == "" {
    fail Unfinished { advice: "Give both the dig and the layer." }
  }

  Layer { dig, name, description: trim(typed.description) }
}
