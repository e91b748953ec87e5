import unicode { trim }
import ../changes
import ../rules/finds { Clay, Id, Tint }
import ../rules/register { Seen, seen_in }
import ../storehouse
import ../views/labels { ClayLabel }
import ./frame { DialogFrame, RemoveButton }

// Edits the clay that has this id, or else adds one.
pub view ClayDialog(id: Id? = none, on.saved: Id, on.close) {
  var opened = seen_in(storehouse.register.clays, id)
  var typed = @opened?.record else Clay { name: "", tint: :red }
  var problem: Text? = none

  fn save() {
    clay = Clay { name: trim(@typed.name), tint: @typed.tint }
    if clay.name == "" {
      @problem = "Give the clay a name."
      return
    }

    saved = changes.save_clay(@opened, clay) catch refusal {
      @problem = refusal.explanation()
      return
    }

    on.saved(saved)
    on.close()
  }

  fn remove(known: Seen<Clay>) {
    changes.remove_clay(known) catch refusal {
      @problem = refusal.explanation()
      return
    }

    on.close()
  }

  <DialogFrame
    title={if id is none { "Add a clay" } else { "Edit clay" }}
    problem={@problem}
    on.save={save()}
    on.close={on.close()}
  >
    <label>"Name" <input value={edit @typed.name}/></label>
    <fieldset>
      <legend>"Color in drawings"</legend>
      <div class="fields">
        for tint in Tint.all {
          <label>
            <input
              type="radio"
              name="tint"
              checked={@typed.tint == tint}
              on.change={@typed.tint = tint}
            />
            <ClayLabel clay={Clay { name: tint.label, tint }}/>
          </label>
        }
      </div>
    </fieldset>
    view buttons() {
      if @opened is some(known) { <RemoveButton on.click={remove(known)}/> }
      <button class="primary">"Save clay"</button>
    }
  </DialogFrame>
}
