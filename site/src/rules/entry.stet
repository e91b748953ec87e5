// A fragment as it stands in the dialog, where it may be half filled in.
import unicode { trim }
import ./finds { Clay, Findspot, Form, Fragment, Id, Layer, ListKind, StorageBox }
import ./parts { TypedPart }
import ./register { Register, Seen, seen_in }

// Each choice is held as the person saw it, since another tab may give its id to another record.
pub data Entry {
  number: Text = "",
  layer: Seen<Layer>? = none,
  square: Text = "",
  home_box: Seen<StorageBox>? = none,
  clay: Seen<Clay>? = none,
  form: Seen<Form>? = none,
  part: TypedPart = TypedPart { kind: :rim },
  note: Text = "",
}

pub data Unfinished { advice: Text }

pub fn Entry.of(fragment: Fragment, register: Register) -> Entry {
  Entry {
    number: fragment.number,
    layer: seen_in(register.layers, fragment.findspot.layer),
    square: fragment.findspot.square,
    home_box: seen_in(register.boxes, fragment.home_box),
    clay: seen_in(register.clays, fragment.clay),
    form: seen_in(register.forms, fragment.form),
    part: TypedPart.of(fragment.part),
    note: fragment.note,
  }
}

pub fn Entry.choose(edit self, kind: ListKind, id: Id?, register: Register) {
  match kind {
    :clay => @clay = seen_in(register.clays, id)
    :form => @form = seen_in(register.forms, id)
    :layer => @layer = seen_in(register.layers, id)
    :box => @home_box = seen_in(register.boxes, id)
  }
}

pub fn Entry.chosen(self, kind: ListKind) -> Id? {
  match kind {
    :clay => @clay?.id
    :form => @form?.id
    :layer => @layer?.id
    :box => @home_box?.id
  }
}

// The name that was chosen, if its id no longer stands for that name. A box that has only moved is
// still the box that was chosen, and so is a clay with a new color or a layer with a new
// description.
pub fn Entry.lapsed(self, kind: ListKind, register: Register) -> Text? {
  match kind {
    :clay => if @clay is some(it) and register.clays.get(it.id)?.name != it.record.name {
      return it.record.name
    }
    :form => if @form is some(it) and register.forms.get(it.id)?.name != it.record.name {
      return it.record.name
    }
    :layer => if @layer is some(it) {
      now = register.layers.get(it.id)
      if now?.dig != it.record.dig or now?.name != it.record.name { return it.record.title() }
    }
    :box => if @home_box is some(it) and register.boxes.get(it.id)?.label != it.record.label {
      return "Box {it.record.label}"
    }
  }

  none
}

// Adds the fragment, or corrects the one that's `known`.
pub fn Entry.save(self, edit register: Register, known: Seen<Fragment>?) -> Id {
  claim if fails { identical(register, old register) }

  // Its findspot, box, clay and form are those that the person chose, by the names that they saw.
  claim if succeeds {
    register.fragments.get(result) is some(saved)
      and register.layers.get(saved.findspot.layer)?.dig == @layer?.record.dig
      and register.layers.get(saved.findspot.layer)?.name == @layer?.record.name
      and register.boxes.get(saved.home_box)?.label == @home_box?.record.label
      and register.clays.get(saved.clay)?.name == @clay?.record.name
      and if saved.form is some(form) {
        register.forms.get(form)?.name == @form?.record.name
      } else {
        @form is none
      }
  }

  fragment = @read()
  var advice = List<Text>()
  for kind in ListKind.all {
    name = @lapsed(kind, register) else continue
    advice.push(
      "{name} has been changed or removed since it was chosen. Choose the {kind.name} again."
    )
  }

  if not advice.is_empty() { fail Unfinished { advice: advice.join(" ") } }
  register.save_fragment(known, fragment)
}

// The register gives the fragment its real id as it saves it.
fn Entry.read(self) -> Fragment {
  number = trim(@number)
  if number.is_empty() {
    fail Unfinished { advice: "Give the number that's marked on it." }
  }

  part = @part.read() catch bad { fail Unfinished { advice: bad.advice } }
  clay = @clay?.id else fail Unfinished { advice: "Choose its clay." }
  layer = @layer?.id else fail Unfinished { advice: "Choose the layer that it was found in." }
  home_box = @home_box?.id else fail Unfinished { advice: "Choose the box that it's kept in." }
  findspot = Findspot { layer, square: trim(@square) }
  Fragment { id: 1, number, findspot, home_box, clay, form: @form?.id, part, note: trim(@note) }
}

// The next fragment is usually from the same bag. Its part starts blank, so that a second press of
// the button can't save a copy. So does its form, since a wrong one could raise the count.
pub fn Entry.next(self) -> Entry {
  claim result.form is none

  Entry {
    ..self,
    number: number_after(trim(@number)),
    form: none,
    part: TypedPart { kind: :rim },
    note: "",
  }
}

fn number_after(number: Str) -> Text {
  start = (number.bytes.find_last_where(byte => not byte.is_digit()) else -1) + 1
  next = number[start..].to_int()?.checked_add(1) else return ""
  "{number[..start]}{next.zero_pad(number.size - start)}"
}

expect ["K24.9", "007", "Π-99", "12a", "9223372036854775807"].map(it => number_after(it))
  == ["K24.10", "008", "Π-100", "", ""]
