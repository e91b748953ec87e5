// The dialog that merges a duplicate into a fragment. It shows both records, and what they would
// make, before anything is saved.
import ../changes
import ../rules/finds { Fragment }
import ../rules/register { Merge, Register, Seen, seen_in }
import ../storehouse
import ../views/record { Record }
import ./fragment_field { FragmentField }
import ./frame { DialogFrame }
import ./preview { Outcome, Preview, group_with, not_found }

fn preview(
  original: Register,
  kept: Seen<Fragment>,
  number: Str,
  named: Seen<Fragment>?,
) -> Preview<Merge> {
  duplicate = named else {
    if original.find_fragment(number) is not none { return :refused(:outdated) }
    return :unready(not_found(number, "Choose the duplicate to see what the merge would make."))
  }

  merge =
    Merge.between(kept, duplicate) else return :unready("A fragment can't be its own duplicate.")
  var trial = copy original
  trial.merge_duplicate(merge) catch refusal { return :refused(refusal) }
  :ready(merge, group_with(kept.id, trial))
}

pub view MergeDialog(piece: Fragment, on.close) {
  // Each record is held as it was first shown, so another tab can't put a different one in its
  // place.
  var kept = Seen { id: piece.id, record: piece }
  var duplicate: Seen<Fragment>? = none
  var number = ""
  var suggesting: Text? = none
  var problem: Text? = none
  live outcome = preview(storehouse.register, @kept, @number, @duplicate)

  fn look_up() {
    @duplicate = seen_in(storehouse.register.fragments, storehouse.register.find_fragment(@number))
  }

  fn save() {
    :ready(merge, _) = copy @outcome else return
    changes.merge_duplicate(merge) catch refusal {
      @problem = refusal.explanation()
      return
    }

    on.close()
  }

  <DialogFrame title="Merge a duplicate" problem={@problem} on.save={save()} on.close={on.close()}>
    <FragmentField
      label="Duplicate's number"
      number={edit @number}
      suggesting={edit @suggesting}
      has_focus={true}
      on.entered={look_up()}
    />
    <div class="records">
      <div class="stays">
        <h3>"{piece.number} stays"</h3>
        <p class="muted">"Its record doesn't change."</p>
        <Record piece={piece}/>
      </div>
      if @duplicate is some(seen)
          and seen.id != piece.id
          and storehouse.register.fragments.get(seen.id) == seen.record {
        <div class="goes">
          <h3 class="danger">"{seen.record.number} goes"</h3>
          <p class="muted">"Only its joins pass to {piece.number}."</p>
          <Record piece={seen.record}/>
        </div>
      }
    </div>
    <Outcome
      outcome={@outcome}
      overfull_advice="If these two are one piece, then a share or a join is wrong."
    />
    view buttons() {
      <button class="primary" disabled={@outcome is not :ready(_, _)}>"Save merge"</button>
    }
  </DialogFrame>
}
