import icons { Icon }
import ../changes
import ../lists { Item }
import ../rules/entry { Entry, Unfinished }
import ../rules/finds { Id, ListKind }
import ../rules/parts { PartKind, TypedPart }
import ../rules/register { Listed, Refusal, seen_in }
import ../storehouse
import ./box_dialog { BoxDialog }
import ./clay_dialog { ClayDialog }
import ./frame { DialogFrame }
import ./pot_form_dialog { PotFormDialog }
import ./layer_dialog { LayerDialog }

// Corrects the fragment that has this id, or else adds one.
pub view FragmentDialog(id: Id? = none, on.close) {
  var opened = seen_in(storehouse.register.fragments, id)
  var typed = @opened.map(it => Entry.of(it.record, storehouse.register)) else Entry {}
  var problem: Text? = none
  var adding: ListKind? = none
  live clays = options_for(lists.clays)
  live forms = options_for(lists.forms)
  live layers = options_for(lists.layers)
  live boxes = options_for(lists.boxes.sorted_by(it => it.record.order().label))

  fn choose(kind: ListKind, chosen: Id?) { @typed.choose(kind, chosen, storehouse.register) }

  fn save() -> Bool {
    @problem = none
    _ = changes.save_fragment(@opened, @typed) catch failure {
      @problem = match failure {
        Unfinished(unfinished) => unfinished.advice
        Refusal(refusal) => refusal.explanation()
      }
    }

    @problem is none
  }

  fn save_and_go_on() {
    if not save() { return }
    @typed = @typed.next()
    Window.focus("fragment-number")
  }

  <DialogFrame
    title={if id is none { "Add a fragment" } else { "Edit fragment" }}
    problem={@problem}
    on.save={if save() { on.close() }}
    on.close={on.close()}
  >
    <label>
      "Fragment number" <input id="fragment-number" autocomplete="off" value={edit @typed.number}/>
    </label>
    <PartFields part={edit @typed.part}/>
    <div class="fields">
      <ChoiceField
        label="Clay type"
        options={@clays}
        kind={:clay}
        typed={edit @typed}
        on.add={@adding = :clay}
      />
      <ChoiceField
        label="Pot form"
        blank="None: can't tell"
        options={@forms}
        kind={:form}
        typed={edit @typed}
        on.add={@adding = :form}
      />
    </div>
    <div class="fields">
      <ChoiceField
        label="Find layer"
        options={@layers}
        kind={:layer}
        typed={edit @typed}
        on.add={@adding = :layer}
      />
      <label>"Grid square (optional)" <input value={edit @typed.square}/></label>
    </div>
    <ChoiceField
      label="Home box"
      options={@boxes}
      kind={:box}
      typed={edit @typed}
      on.add={@adding = :box}
    />
    <label>"Note (optional)" <textarea value={edit @typed.note}></textarea></label>
    view buttons() {
      if id is none {
        <button type="button" on.click={save_and_go_on()}>"Save and add another"</button>
      }
      <button class="primary">"Save fragment"</button>
    }
  </DialogFrame>
  match @adding {
    some(:clay) => <ClayDialog on.saved={choose(:clay, value)} on.close={@adding = none}/>
    some(:form) => <PotFormDialog on.saved={choose(:form, value)} on.close={@adding = none}/>
    some(:layer) => <LayerDialog on.saved={choose(:layer, value)} on.close={@adding = none}/>
    some(:box) => <BoxDialog on.saved={choose(:box, value)} on.close={@adding = none}/>
    none => {}
  }
}

view PartFields(edit part: TypedPart) {
  <fieldset>
    <legend>"Part of the pot"</legend>
    <div class="row">
      for kind in PartKind.all {
        <label>
          <input
            type="radio"
            name="part"
            checked={@part.kind == kind}
            on.change={@part.kind = kind}
          />
          {kind.label}
        </label>
      }
    </div>
  </fieldset>
  if @part.kind == :rim {
    <div class="fields">
      <label>"Rim diameter in cm" <input inputmode="decimal" value={edit @part.diameter}/></label>
      <label>"Share of the rim in %" <input inputmode="decimal" value={edit @part.share}/></label>
    </div>
  } else if @part.kind == :chip {
    <p class="muted">"A chip is a piece of rim that's too small to measure."</p>
  }
}

data Option { key id: Id, name: Text }

fn options_for<T: Listed>(items: [Item<T>]) -> List<Option> {
  items.map(it => Option { id: it.id, name: it.record.shown_as() })
}

// The option for a choice that has lapsed. The blank one won't do, since no form is a choice too.
const no_id = 0

// A select with a button beside it, which adds an option without losing what's in the dialog. If
// it may be left blank, `blank` says what that means.
view ChoiceField(
  label: Str,
  options: [Option],
  kind: ListKind,
  edit typed: Entry,
  blank: Str? = none,
  on.add,
) {
  live has_lapsed = @typed.lapsed(kind, storehouse.register) is not none
  live shown: Int? = if @has_lapsed { no_id } else { @typed.chosen(kind) }

  <div class="choice">
    <label>
      {label}
      <select
        value={@shown}
        on.change={@typed.choose(kind, Id.of(value else no_id), storehouse.register)}
      >
        if @has_lapsed { <option value="{no_id}" disabled>"Choose again…"</option> }
        <option value="">
          if blank is some(meaning) {
            {meaning}
          } else if options.is_empty() {
            "None yet. Add one with +"
          } else {
            "Choose…"
          }
        </option>
        for it in options { <option value="{it.id}">{it.name}</option> }
      </select>
    </label>
    tip = "New {label.lower_ascii()}"
    <button type="button" class="icon" aria-label={tip} data-tip={tip} on.click={on.add()}>
      <Icon name={icons.plus}/>
    </button>
  </div>
}
