// A fragment as it stands in the form, where it may be half filled in.
import unicode { trim }
import ./finds { Findspot, Fragment, Id }
import ./parts { TypedPart }

pub data Entry {
  number: Text = "",
  layer: Id? = none,
  square: Text = "",
  home_box: Id? = none,
  clay: Id? = none,
  form: Id? = none,
  part: TypedPart = TypedPart { kind: :rim },
  note: Text = "",
}

pub data Unfinished { advice: Text }

pub fn Entry.of(fragment: Fragment) -> Entry {
  Entry {
    number: fragment.number,
    layer: fragment.findspot.layer,
    square: fragment.findspot.square,
    home_box: fragment.home_box,
    clay: fragment.clay,
    form: fragment.form,
    part: TypedPart.of(fragment.part),
    note: fragment.note,
  }
}

// The register gives the fragment its real id as it saves it.
pub fn Entry.read(self) -> Fragment {
  number = trim(@number)
  if number.is_empty() {
    fail Unfinished { advice: "Give the number that's marked on it." }
  }

  part = @part.read() catch bad { fail Unfinished { advice: bad.advice } }
  clay = @clay else fail Unfinished { advice: "Choose its clay." }
  layer = @layer else fail Unfinished { advice: "Choose the layer that it was found in." }
  home_box = @home_box else fail Unfinished { advice: "Choose the box that it's kept in." }
  findspot = Findspot { layer, square: trim(@square) }
  Fragment { id: 1, number, findspot, home_box, clay, form: @form, part, note: trim(@note) }
}

// The next fragment is usually from the same bag. Its part starts blank, so that a second press of
// the button can't save a copy. So does its form, since a wrong one could raise the count.
pub fn Entry.next(self) -> Entry {
  claim result.form is none

  Entry {
    ..self,
    number: number_after(trim(@number)),
    form: none,
    part: TypedPart { kind: :rim },
    note: "",
  }
}

fn number_after(number: Str) -> Text {
  start = (number.bytes.find_last_where(byte => not byte.is_digit()) else -1) + 1
  next = number[start..].to_int()?.checked_add(1) else return ""
  "{number[..start]}{next.zero_pad(number.size - start)}"
}

expect ["K24.9", "007", "Π-99", "12a", "9223372036854775807"].map(it => number_after(it))
  == ["K24.10", "008", "Π-100", "", ""]
