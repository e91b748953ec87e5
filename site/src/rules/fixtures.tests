// Small registers for the rules' tests.
import ./finds { Clay, Findspot, Form, Fragment, Id, Layer, Part, Rim, StorageBox }
import ./joins { Certainty, Join, Pair }
import ./register { Register, Seen }

pub const bowl: Id = 1
pub const jar: Id = 2
pub const cup: Id = 3

pub fn rim(centimeters: Int, percent: Int) -> Part {
  :rim(Rim { diameter: centimeters * 10, share: percent * 10 })
}

pub fn piece(part: Part, clay: Id = 1, layer: Id = 1, box: Id = 1, form: Id? = none) -> Fragment {
  Fragment { id: 1, number: "new", findspot: Findspot { layer }, home_box: box, clay, form, part }
}

pub fn pair(a: Id, b: Id) -> Pair { Pair.between(a, b) else panic("a pair needs two fragments") }

pub fn join(a: Id, b: Id, certainty: Certainty = :physical) -> Join {
  Join { pair: pair(a, b), certainty }
}

pub fn seen<T: Copy + Owned>(records: Map<Id, T>, id: Id) -> Seen<T> {
  Seen { id, record: records[id] }
}

// The fragments get the ids 1, 2, 3… and the numbers F1, F2, F3…. The boxes stand in the order 3,
// 2, 1. The list of forms goes as far as the pieces need.
pub fn register_of(pieces: [Fragment], joins: [Join] = []) -> Register {
  var register = Register()
  for name in ["1", "2", "3"] { _ = register.save(none, Layer { dig: "Hill", name }) }
  for (label, rack, shelf) in [("1", "B", "1"), ("2", "A", "10"), ("3", "A", "2")] {
    _ = register.save(none, StorageBox { label, rack, shelf })
  }

  _ = register.save(none, Clay { name: "Red", tint: :red })
  _ = register.save(none, Clay { name: "Gray", tint: :gray })
  form_count: Int = pieces.filter_map(it => it.form).max() else 0
  for name in ["Bowl", "Jar", "Cup"][..form_count] { _ = register.save(none, Form { name }) }
  for at, it in pieces {
    _ = register.save_fragment(none, Fragment { ..it, number: "F{at + 1}" })
  }

  for it in joins { register.add_join(it) }
  register
}
