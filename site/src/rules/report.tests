import ./finds { Part }
import ./fixtures { bowl, cup, jar, join, pair, piece, register_of, rim }
import ./groups { groups_in }
import ./joins { Join }
import ./measures { tenths_text }
import ./minimum { count_pots }
import ./register { Register }

// The count, and then each row.
fn table_of(register: Register, layer: Id? = 1) -> List<Text> {
  groups = groups_in(register)
  rows = rows_by_form(groups, layer, register.forms).map(it => {
    pots = it.pots.map(pots => "{pots}") else ""
    "{register.form_name(it.form)},{it.fragments},{tenths_text(it.rim)},{pots}"
  })

  ["{count_pots(groups, layer).pots}"] + rows
}

test "pieces with no form raise the count, but no form's pots" {
  formless = piece(rim(20, 60))
  var register =
    register_of([piece(rim(20, 60), form: bowl), piece(rim(20, 10), form: jar), formless, formless])
  expect table_of(register) == ["3", "Bowl,1,60,1", "Jar,1,10,1", ",2,120,"]
  expect register.add_join(join(1, 3)) fails :rim_overfull(_, _)
}

test "a vessel's pieces go under its form, and an impossible group's under their own" {
  pieces = [piece(rim(20, 10), form: bowl), piece(:body), piece(:base, form: jar)]
  var register = register_of(pieces, [join(1, 2), join(2, 3)])
  expect table_of(register) == ["2", "Bowl,1,10,1", "Jar,1,0,1", ",1,0,"]
  register.remove_join(pair(1, 2))
  expect table_of(register) == ["2", "Bowl,1,10,1", "Jar,2,0,1"]
}

test "a group that's impossible for its clays lends no piece its form" {
  register = register_of([piece(:base, form: bowl), piece(:body, clay: 2)], [join(1, 2)])
  expect table_of(register) == ["2", "Bowl,1,0,1", ",1,0,"]
}

test "the rows go by name, whatever their capitals, with numbers by value" {
  var register = register_of([piece(:body)])
  for name in ["Type 10", "Urn", "amphora", "Type 2", "Unused"] {
    form = register.save(none, Form { name })
    if name != "Unused" {
      _ = register.save_fragment(none, Fragment { ..piece(:body, form: form), number: name })
    }
  }

  expect table_of(register)
    == ["4", "amphora,1,0,1", "Type 2,1,0,1", "Type 10,1,0,1", "Urn,1,0,1", ",1,0,"]
  expect table_of(register, 2) == ["0"]
}

type Few = Int where 1 <= it <= 3
type Width = Int where 18 <= it <= 24
type Percent = Int where 1 <= it <= 100
data Drawn { form: Few?, layer: Few, is_gray: Bool, rim: (Width, Percent)?, is_joined: Bool }

test "a form's pots are the count of its vessels and pieces alone, as if they had no form" (
  drawn: List<Drawn>,
  layer: Few?,
) {
  var register = register_of(
    drawn.map(
      it => piece(
        if it.rim is some((width, percent)) { rim(width, percent) } else { Part.body },
        clay: if it.is_gray { 2 } else { 1 },
        layer: it.layer,
        form: it.form.map(form => [bowl, jar, cup][form - 1]),
      )
    )
  )
  for at in 1..drawn.size {
    if drawn[at].is_joined {
      register.add_join(join(at, at + 1)) catch :rim_overfull(_, _) {}
    }
  }

  place: Id? = if layer is some(id) { id } else { none }
  groups = groups_in(register)
  rows = rows_by_form(groups, place, register.forms)
  expect rows.sum(it => it.fragments) == drawn.count(it => layer is none or it.layer == layer)
  expect rows.sum(it => it.pots else 0) <= count_pots(groups, place).pots
  for row in rows {
    form = row.form else continue
    var pieces = List<Fragment>(), joins = List<Join>()
    for group in groups.filter(it => it.forms().has(form)) {
      is_whole = group.standing() != :impossible
      pieces.append(group.pieces.filter(it => is_whole or it.form == form))
      if is_whole { joins.extend(group.joins) }
    }

    var alone = register_of([])
    alone.add_all(pieces.map(it => Fragment { ..it, form: none }), joins)
    expect row.pots == count_pots(groups_in(alone), place).pots
  }
}
