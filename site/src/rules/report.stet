// The figures by form, for a layer or the whole storehouse.
import csv
import ./finds { Form, Fragment, Id }
import ./groups { Group, could_be_one_pot }
import ./lots { Lot, lots_from, was_found_in }
import ./measures { tenths_text }
import ./minimum { count_form, count_pots }
import ./register { Register }

// The fragments and the rim are just those that were found there. The pots count whole vessels, and
// aren't given for no form, since those pieces may be from any of the other rows' pots.
pub data FormRow { form: Id?, fragments: Int, rim: Int, pots: Int? }

// A fragment, with the form that it's reported under.
pub data Filed { form: Id?, piece: Fragment }

// The rows go by their forms' names, and no form comes last.
pub fn rows_by_form(groups: [Group], layer: Id?, forms: Map<Id, Form>) -> List<FormRow> {
  claim are_rows_of(result, groups.flat_map(group => filed_from(group, layer)))
  claim every row in result { row.has_pots_of(lots_from(groups, layer)) }

  rows = add_up(file_groups(groups, layer), lots_from(groups, layer))
  rows.sorted_by(row => place_of(row.form, forms))
}

// Two names may sort alike, and the ids keep those in one order in every table.
data RowOrder is Ordered { has_no_form: Bool = false, name: Text = "", id: Int = 0 }

fn place_of(form: Id?, forms: Map<Id, Form>) -> RowOrder {
  id = form else return RowOrder { has_no_form: true }
  RowOrder { name: forms[id].order(), id }
}

fn add_up(filed: [Filed], lots: [Lot]) -> List<FormRow> {
  claim are_rows_of(result, filed) and every row in result { row.has_pots_of(lots) }

  filed.group_by(it => it.form).map((form, found) => FormRow {
    form,
    fragments: found.size,
    rim: found.sum(it => it.piece.rim_share()),
    pots: if form is some(id) { count_form(lots, id).pots } else { none },
  })
}

pub spec fn FormRow.has_pots_of(self, lots: [Lot]) -> Bool {
  if @form is some(form) { @pots == count_form(lots, form).pots } else { @pots is none }
}

// There's just one row for each form that any fragment is filed under, with those fragments'
// figures.
pub spec fn are_rows_of(rows: [FormRow], filed: [Filed]) -> Bool {
  rows.all_distinct(row => row.form)
    and (every it in filed {
      any row in rows { row.form == it.form }
    })
    and every row in rows {
      found = filed.filter(it => it.form == row.form)
      row.fragments == found.size > 0 and row.rim == found.sum(it => it.piece.rim_share())
    }
}

// The group's pieces that were found there. A vessel's go under its form, and any other's under its
// own.
pub spec fn filed_from(group: Group, layer: Id?) -> [Filed] {
  group.pieces.filter(it => was_found_in(it, layer)).map(piece => Filed {
    form: if could_be_one_pot(group.pieces) { group.form() } else { piece.form },
    piece,
  })
}

fn file_groups(groups: [Group], layer: Id?) -> List<Filed> {
  claim result == groups.flat_map(group => filed_from(group, layer))

  var filed = List<Filed>()
  for group in groups { filed.append(file_pieces(group, layer)) }
  filed
}

fn file_pieces(group: Group, layer: Id?) -> List<Filed> {
  claim result == filed_from(group, layer)

  here = group.pieces.filter(it => it.is_from(layer))
  if here.is_empty() or not group.is_vessel() {
    return here.map(piece => Filed { form: piece.form, piece })
  }

  form = group.form()
  here.map(piece => Filed { form, piece })
}

// As in the fragments' sheet, names are guarded against a spreadsheet, and numbers are plain.
const columns: List<(Text, csv.ColumnFormat)> = [
  ("Dig", :words), ("Layer", :words), ("Form", :words), ("Fragments", :general),
  ("Rim %", :general), ("Pots", :general), ("Pots of all forms", :general),
]

// The rows of these layers, in this order, and then the storehouse's.
pub fn to_csv(register: Register, groups: [Group], layers: [Id]) -> Text {
  var sheet = csv.Writer.for_people(',', columns.map(((_, format)) => format))
  sheet.write_row(columns.map(((heading, _)) => heading))
  for layer in layers.map(id => some(id)) + [none] {
    place = layer.map(id => register.layers[id])
    all_forms = count_pots(groups, layer).pots
    for row in rows_by_form(groups, layer, register.forms) {
      sheet.write_row([
        place?.dig else "",
        place?.name else "",
        register.form_name(row.form),
        "{row.fragments}",
        tenths_text(row.rim),
        row.pots.map(pots => "{pots}") else "",
        "{all_forms}",
      ])
    }
  }

  // Excel needs this mark to read the file as UTF-8.
  "\u{feff}{sheet.take_text()}"
}
