part of register

// A register as it's saved in the browser, or in a backup.
pub data Saved is Json {
  layers: Map<Id, Layer>,
  boxes: Map<Id, StorageBox>,
  clays: Map<Id, Clay>,
  fragments: List<Fragment>,
  joins: List<Join>,
}

// Saved text can be edited by hand, so it passes the same checks as anything else that comes in.
pub Register is StandIn {
  rejection = "breaks the register's rules"

  fn stand_in(self) -> Saved {
    Saved {
      layers: @layers,
      boxes: @boxes,
      clays: @clays,
      fragments: @fragments.values(),
      joins: @joins,
    }
  }

  fn from_stand_in(take saved: Saved) -> Register? {
    var register = Register { layers: saved.layers, boxes: saved.boxes, clays: saved.clays }
    register.add_all(saved.fragments, saved.joins) catch _ { return none }
    register
  }
}

// Adds many fragments, which bring their own ids, and many joins. It adds all of them or none.
pub fn Register.add_all(edit self, new_fragments: [Fragment], new_joins: [Join]) {
  claim if fails { identical(self, old self) }
  claim every id, it in old @fragments { @fragments.get(id) == it }

  var fragments = @fragments
  var numbers = Set.of(@fragments.map((_, it) => name_key(it.number)))
  for it in new_fragments {
    if fragments.has(it.id) or not numbers.add(name_key(it.number)) {
      fail Refusal.name_taken(it.number)
    }

    if not @has_all_named_by(it) { fail Refusal.missing }
    fragments[it.id] = it
  }

  var pairs = Set.of(@joins.map(it => it.pair))
  for it in new_joins {
    if not (fragments.has(it.pair.first) and fragments.has(it.pair.second)) { fail Refusal.missing }
    if not pairs.add(it.pair) { fail Refusal.already_joined }
  }

  extended = @joins + new_joins
  check_rims(fragments.values(), extended)
  @fragments = fragments
  @joins = extended
}
