// The form that records a join. It shows what the join would make before anything is saved.
import text_search
import widgets/combobox { Combobox }
import ../changes
import ../rules/finds { Fragment }
import ../rules/joins { Certainty, Join, Pair }
import ../rules/naming { single_spaced }
import ../rules/parts { describe }
import ../rules/register { Register }
import ../storehouse
import ./form_dialog { FormDialog }
import ./preview { Outcome, Preview, group_with, not_found }

const invitation = "Choose two fragments to see what they would make."

fn preview(original: Register, numbers: (Str, Str), certainty: Certainty) -> Preview<Join> {
  first = original.find_fragment(numbers.0) else return :unready(not_found(numbers.0, invitation))
  second = original.find_fragment(numbers.1) else return :unready(not_found(numbers.1, invitation))
  pair = Pair.between(first, second) else return :unready("A fragment can't join itself.")
  join = Join { pair, certainty }
  var trial = copy original
  trial.add_join(join) catch refusal { return :refused(refusal) }
  :ready(join, group_with(first, trial))
}

pub view JoinForm(first_number: Str = "", second_number: Str = "", on.close) {
  var first: Text = first_number
  var second: Text = second_number
  var certainty = Certainty.physical
  var problem: Text? = none
  live outcome = preview(storehouse.register, (@first, @second), @certainty)

  fn save() {
    :ready(join, _) = copy @outcome else return
    changes.add_join(join) catch refusal {
      @problem = refusal.explanation()
      return
    }

    on.close()
  }

  <FormDialog title="Record a join" problem={@problem} on.save={save()} on.close={on.close()}>
    <div class="fields">
      <FragmentField label="First fragment" number={edit @first} has_focus={first_number == ""}/>
      <FragmentField
        label="Second fragment"
        number={edit @second}
        has_focus={first_number != "" and second_number == ""}
      />
    </div>
    <fieldset>
      <legend class="sr-only">"How sure is it?"</legend>
      <label>
        <input
          type="radio"
          name="certainty"
          checked={@certainty == :physical}
          on.change={@certainty = :physical}
        />
        "They physically join"
      </label>
      <label>
        <input
          type="radio"
          name="certainty"
          checked={@certainty == :probable}
          on.change={@certainty = :probable}
        />
        "They probably belong together"
      </label>
    </fieldset>
    <Outcome
      outcome={@outcome}
      overfull_advice="If these two do belong together, then a share or another join is wrong."
    />
    view buttons() {
      <button class="primary" disabled={@outcome is not :ready(_, _)}>"Save join"</button>
    }
  </FormDialog>
}

const most_suggestions = 30

pub view FragmentField(label: Str, edit number: Text, has_focus: Bool, on.entered) {
  live suggestions = suggest(storehouse.register, @number)

  fn enter(text: Str) {
    @number = text
    on.entered()
  }

  <label>
    {label}
    <Combobox
      aria-label={label}
      text={@number}
      options={@suggestions}
      mode={:auto_highlight}
      autofocus={has_focus}
      on.input={enter(value)}
      on.pick={enter(value.number)}
    >
      view row(it) {
        <span><b>{it.number}</b><small class="muted">" {describe(it.part)}"</small></span>
      }
    </Combobox>
  </label>
}

// Enter picks the first. So that's the fragment with just this number, and then the shortest.
fn suggest(among: Register, typed: Str) -> List<Fragment> {
  named = among.find_fragment(typed)
  wanted = single_spaced(typed)
  var found = among.fragments.values()
    .filter(it => it.id == named or text_search.contains(single_spaced(it.number), wanted))
  found.sort_by(it => (it.id != named, it.number.size))
  found.truncate(most_suggestions)
  found
}
