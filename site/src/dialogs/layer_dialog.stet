import text_search
import unicode { trim }
import widgets/combobox { Combobox }
import ../changes
import ../rules/finds { Id, Layer }
import ../rules/naming { single_spaced }
import ../rules/register { Seen, seen_in }
import ../storehouse
import ./frame { DialogFrame, RemoveButton }

// Edits the layer that has this id, or else adds one.
pub view LayerDialog(id: Id? = none, on.saved: Id, on.close) {
  var opened = seen_in(storehouse.register.layers, id)
  var typed = @opened?.record else Layer { dig: "", name: "" }
  var problem: Text? = none
  live digs = Set.of(storehouse.layers.map(((_, it)) => single_spaced(it.dig)))
    .filter(dig => text_search.contains(dig, single_spaced(@typed.dig)))
    .keys()

  fn save() {
    layer = Layer {
      dig: trim(@typed.dig),
      name: trim(@typed.name),
      description: trim(@typed.description),
    }

    if layer.dig == "" or layer.name == "" {
      @problem = "Give both the dig and the layer."
      return
    }

    saved = changes.save_layer(@opened, layer) catch refusal {
      @problem = refusal.explanation()
      return
    }

    on.saved(saved)
    on.close()
  }

  fn remove(known: Seen<Layer>) {
    changes.remove_layer(known) catch refusal {
      @problem = refusal.explanation()
      return
    }

    on.close()
  }

  <DialogFrame
    title={if id is none { "Add a layer" } else { "Edit layer" }}
    problem={@problem}
    on.save={save()}
    on.close={on.close()}
  >
    <div class="fields">
      <label>
        "Dig"
        <Combobox
          aria-label="Dig"
          text={@typed.dig}
          options={@digs}
          no_options=""
          on.input={@typed.dig = value}
          on.pick={@typed.dig = value}
        >
          view row(dig) { {dig} }
        </Combobox>
      </label>
      <label>"Layer name or number" <input value={edit @typed.name}/></label>
    </div>
    <label>"Description (optional)" <input value={edit @typed.description}/></label>
    view buttons() {
      if @opened is some(known) { <RemoveButton on.click={remove(known)}/> }
      <button class="primary">"Save layer"</button>
    }
  </DialogFrame>
}
