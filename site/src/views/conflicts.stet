// Says why a group can't be one pot, and what would settle that.
import icons { Icon }
import ../rules/finds { Fragment }
import ../rules/groups { Conflict, Group }
import ../rules/joins { Pair }
import ../rules/measures { centimeters, diameter_tolerance }
import ../storehouse
import ./labels { pair_text }

pub fn explain(conflict: Conflict) -> Text {
  match conflict {
    :mixed_clay(one, other) => "{clay_of(one)}, but {clay_of(other)}."
    :mixed_forms(pieces) =>
      "{form_of(pieces[0])}, but {pieces[1..].map(it => form_of(it)).join(" and ")}."
    :mixed_diameters(narrowest, widest) => "{diameter_of(narrowest)} and {diameter_of(widest)}, but one rim varies by {centimeters(diameter_tolerance)} at most."
    :no_room_for(chip) =>
      "The rim is already complete, so there's no room for the chip {chip.number}."
  }
}

fn clay_of(piece: Fragment) -> Text {
  "{piece.number} is {storehouse.register.clays[piece.clay].name}"
}

fn form_of(piece: Fragment) -> Text {
  "{piece.number} has the form {storehouse.register.form_name(piece.form)}"
}

fn diameter_of(piece: Fragment) -> Text {
  diameter = piece.diameter() else panic("only measured rims can differ in diameter")
  "{piece.number} measures {centimeters(diameter)}"
}

pub view ConflictAlert(group: Group, on.remove: Pair) {
  live conflicts = group.conflicts()

  if @conflicts.is_empty() { return }
  <div class="alert danger">
    <Icon name={icons.triangle_alert}/>
    <div class="stack tight">
      <b>"These pieces can't all be from one pot."</b>
      for at, conflict in @conflicts key at { <p class="conflict">{explain(conflict)}</p> }
      <p>"Remove a join, or correct a fragment. Until then, its pieces are counted singly."</p>
      <div class="row screen-only">
        for join in group.suspect_joins() {
          <button class="small" on.click={on.remove(join.pair)}>
            <Icon name={icons.unlink}/>"Separate {pair_text(join.pair)}"
          </button>
        }
      </div>
    </div>
  </div>
}
