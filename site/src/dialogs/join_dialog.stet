// The dialog that records a join. It shows what the join would make before anything is saved.
import ../changes
import ../rules/joins { Certainty, Join, Pair }
import ../rules/register { Register }
import ../storehouse
import ./fragment_field { FragmentField }
import ./frame { DialogFrame }
import ./preview { Outcome, Preview, group_with, not_found }

const invitation = "Choose two fragments to see what they would make."

fn preview(original: Register, one: Str, other: Str, certainty: Certainty) -> Preview<Join> {
  first = original.find_fragment(one) else return :unready(not_found(one, invitation))
  second = original.find_fragment(other) else return :unready(not_found(other, invitation))
  pair = Pair.between(first, second) else return :unready("A fragment can't join itself.")
  join = Join { pair, certainty }
  var trial = copy original
  trial.add_join(join) catch refusal { return :refused(refusal) }
  :ready(join, group_with(first, trial))
}

pub view JoinDialog(first_number: Str = "", second_number: Str = "", on.close) {
  var first: Text = first_number
  var second: Text = second_number
  var suggesting: Text? = none
  var certainty = Certainty.physical
  var problem: Text? = none
  live outcome = preview(storehouse.register, @first, @second, @certainty)

  fn save() {
    :ready(join, _) = copy @outcome else return
    changes.add_join(join) catch refusal {
      @problem = refusal.explanation()
      return
    }

    on.close()
  }

  <DialogFrame title="Record a join" problem={@problem} on.save={save()} on.close={on.close()}>
    <div class="fields">
      <FragmentField
        label="First fragment"
        number={edit @first}
        suggesting={edit @suggesting}
        has_focus={first_number == ""}
      />
      <FragmentField
        label="Second fragment"
        number={edit @second}
        suggesting={edit @suggesting}
        has_focus={first_number != "" and second_number == ""}
      />
    </div>
    <fieldset>
      <legend class="sr-only">"How sure is it?"</legend>
      <label>
        <input
          type="radio"
          name="certainty"
          checked={@certainty == :physical}
          on.change={@certainty = :physical}
        />
        "They physically join"
      </label>
      <label>
        <input
          type="radio"
          name="certainty"
          checked={@certainty == :probable}
          on.change={@certainty = :probable}
        />
        "They probably belong together"
      </label>
    </fieldset>
    <Outcome
      outcome={@outcome}
      overfull_advice="If these two do belong together, then a share or another join is wrong."
    />
    view buttons() {
      <button class="primary" disabled={@outcome is not :ready(_, _)}>"Save join"</button>
    }
  </DialogFrame>
}
