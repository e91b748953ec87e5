// The figures by form, for a layer or the whole storehouse.
import csv
import ./finds { Form, Fragment, Id }
import ./groups { Group, could_be_one_pot }
import ./lots { lots_from, was_found_in }
import ./measures { tenths_text }
import ./minimum { count_form, count_pots }
import ./register { Register }

// The fragments and the rim are just those that were found there. The pots count whole vessels, and
// aren't given for no form, since those pieces may be from any of the other rows' pots.
pub data FormRow { form: Id?, fragments: Int, rim: Int, pots: Int? }

// A fragment, with the form that it's reported under.
data Filed { form: Id?, piece: Fragment }

// The rows go by their forms' names, and no form comes last.
pub fn rows_by_form(groups: [Group], layer: Id?, forms: Map<Id, Form>) -> List<FormRow> {
  lots = lots_from(groups, layer)
  by_form = groups.flat_map(group => file_pieces(group, layer)).group_by(it => it.form)
  rows = by_form.map((form, found) => FormRow {
    form,
    fragments: found.size,
    rim: found.sum(it => it.piece.rim_share()),
    pots: form.map(id => count_form(lots, id).pots),
  })

  rows.sorted_by(row => if row.form is some(id) {
    (false, forms[id].order(), id)
  } else {
    (true, "", 1)
  })
}

fn file_pieces(group: Group, layer: Id?) -> List<Filed> {
  here = group.pieces.filter(it => layer is none or it.findspot.layer == layer)
  if here.is_empty() or group.is_loose() or not group.conflicts().is_empty() {
    return here.map(piece => Filed { form: piece.form, piece })
  }

  form = group.form()
  here.map(piece => Filed { form, piece })
}

// As in the fragments' sheet, names are guarded against a spreadsheet, and numbers are plain.
const columns: List<(Text, csv.ColumnFormat)> = [
  ("Dig", :words), ("Layer", :words), ("Form", :words), ("Fragments", :general),
  ("Rim %", :general), ("Pots", :general), ("Pots of all forms", :general),
]

// The rows of these layers, in this order, and then the storehouse's.
pub fn to_csv(register: Register, groups: [Group], layers: [Id]) -> Text {
  var sheet = csv.Writer.for_people(',', columns.map(it => it.1))
  sheet.write_row(columns.map(it => it.0))
  for layer in layers.map(id => some(id)) + [none] {
    place = layer.map(id => register.layers[id])
    all_forms = count_pots(groups, layer).pots
    for row in rows_by_form(groups, layer, register.forms) {
      sheet.write_row([
        place?.dig else "",
        place?.name else "",
        register.form_name(row.form),
        "{row.fragments}",
        tenths_text(row.rim),
        row.pots.map(pots => "{pots}") else "",
        "{all_forms}",
      ])
    }
  }

  // Excel needs this mark to read the file as UTF-8.
  "\u{feff}{sheet.take_text()}"
}
