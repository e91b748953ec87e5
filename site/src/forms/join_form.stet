// The form that records a join. It shows what the join would make before anything is saved.
import text_search
import widgets/combobox { Combobox }
import ../changes
import ../rules/finds { Fragment }
import ../rules/joins { Certainty, Join, Pair }
import ../rules/naming { single_spaced }
import ../rules/parts { describe }
import ../rules/register { Register }
import ../storehouse
import ./form_dialog { FormDialog }
import ./preview { Outcome, Preview, group_with, not_found }

const invitation = "Choose two fragments to see what they would make."

fn preview(original: Register, numbers: (Str, Str), certainty: Certainty) -> Preview<Join> {
  first = original.find_fragment(numbers.0) else return :unready(not_found(numbers.0, invitation))
  second = original.find_fragment(numbers.1) else return :unready(not_found(numbers.1, invitation))
  pair = Pair.between(first, second) else return :unready("A fragment can't join itself.")
  join = Join { pair, certainty }
  var trial = copy original
  trial.add_join(join) catch refusal { return :refused(refusal) }
  :ready(join, group_with(first, trial))
}

pub view JoinForm(first_number: Str = "", second_number: Str = "", on.close) {
  var first: Text = first_number
  var second: Text = second_number
  var suggesting: Text? = none
  var certainty = Certainty.physical
  var problem: Text? = none
  live outcome = preview(storehouse.register, (@first, @second), @certainty)

  fn save() {
    :ready(join, _) = copy @outcome else return
    changes.add_join(join) catch refusal {
      @problem = refusal.explanation()
      return
    }

    on.close()
  }

  <FormDialog title="Record a join" problem={@problem} on.save={save()} on.close={on.close()}>
    <div class="fields">
      <FragmentField
        label="First fragment"
        number={edit @first}
        suggesting={edit @suggesting}
        has_focus={first_number == ""}
      />
      <FragmentField
        label="Second fragment"
        number={edit @second}
        suggesting={edit @suggesting}
        has_focus={first_number != "" and second_number == ""}
      />
    </div>
    <fieldset>
      <legend class="sr-only">"How sure is it?"</legend>
      <label>
        <input
          type="radio"
          name="certainty"
          checked={@certainty == :physical}
          on.change={@certainty = :physical}
        />
        "They physically join"
      </label>
      <label>
        <input
          type="radio"
          name="certainty"
          checked={@certainty == :probable}
          on.change={@certainty = :probable}
        />
        "They probably belong together"
      </label>
    </fieldset>
    <Outcome
      outcome={@outcome}
      overfull_advice="If these two do belong together, then a share or another join is wrong."
    />
    view buttons() {
      <button class="primary" disabled={@outcome is not :ready(_, _)}>"Save join"</button>
    }
  </FormDialog>
}

const most_suggestions = 30

// The suggestions take up room in the form, and don't float, so they can't cover its preview. They
// stay when the focus leaves, or the form would shift in the middle of a click. `suggesting` is the
// label of the form's one field that has any.
pub view FragmentField(
  label: Str,
  edit number: Text,
  edit suggesting: Text?,
  has_focus: Bool,
  on.entered,
) {
  live is_open = @suggesting == label
  live suggestions = if @is_open { suggest(storehouse.register, @number) } else { [] }

  fn enter(text: Str, is_picked: Bool) {
    @number = text
    @suggesting = if is_picked { none } else { label }
    on.entered()
  }

  <label class="fragment-field">
    {label}
    <Combobox
      aria-label={label}
      text={@number}
      options={@suggestions}
      mode={:always_open}
      no_options=""
      autofocus={has_focus}
      on.input={enter(value, false)}
      on.pick={enter(value.number, true)}
      on.click={@suggesting = label}
      on.keydown={match event.key {
        "ArrowDown" | "ArrowUp" => @suggesting = label
        "Escape" if @is_open => {
          @suggesting = none
          event.prevent_default()
        }
        else => {}
      }}
    >
      view row(it) {
        <span><b>{it.number}</b><small class="muted">" {describe(it.part)}"</small></span>
      }
    </Combobox>
  </label>
}

// Enter picks the first. So that's the fragment with just this number, and then the shortest.
fn suggest(among: Register, typed: Str) -> List<Fragment> {
  named = among.find_fragment(typed)
  wanted = single_spaced(typed)
  var found = among.fragments.values()
    .filter(it => it.id == named or text_search.contains(single_spaced(it.number), wanted))
  found.sort_by(it => (it.id != named, it.number.size))
  found.truncate(most_suggestions)
  found
}
