// The figures by form, for a layer or the whole storehouse.
import ./finds { Form, Fragment, Id }
import ./groups { Group, could_be_one_pot }
import ./lots { lots_from, was_found_in }
import ./minimum { count_form }

// The fragments and the rim are just those that were found there. The pots count whole vessels, and
// aren't given for no form, since those pieces may be from any of the other rows' pots.
pub data FormRow { form: Id?, fragments: Int, rim: Int, pots: Int? }

// A fragment, with the form that it's reported under.
data Filed { form: Id?, piece: Fragment }

// The rows go by their forms' names, and no form comes last.
pub fn rows_by_form(groups: [Group], layer: Id?, forms: Map<Id, Form>) -> List<FormRow> {
  lots = lots_from(groups, layer)
  by_form = groups.flat_map(group => file_pieces(group, layer)).group_by(it => it.form)
  rows = by_form.map((form, found) => FormRow {
    form,
    fragments: found.size,
    rim: found.sum(it => it.piece.rim_share()),
    pots: form.map(id => count_form(lots, id).pots),
  })

  rows.sorted_by(row => if row.form is some(id) {
    (false, forms[id].order(), id)
  } else {
    (true, "", 1)
  })
}

fn file_pieces(group: Group, layer: Id?) -> List<Filed> {
  here = group.pieces.filter(it => layer is none or it.findspot.layer == layer)
  if here.is_empty() or group.is_loose() or not group.conflicts().is_empty() {
    return here.map(piece => Filed { form: piece.form, piece })
  }

  form = group.form()
  here.map(piece => Filed { form, piece })
}
