part of register

// A register as it's saved in the browser, or in a backup.
pub data Saved is Json {
  layers: Map<Id, Layer>,
  boxes: Map<Id, StorageBox>,
  clays: Map<Id, Clay>,
  forms: Map<Id, Form> = Map(),
  fragments: List<Fragment>,
  joins: List<Join>,
}

// Saved text can be edited by hand, so it passes the same checks as anything else that comes in.
pub Register is StandIn {
  rejection = "breaks the register's rules"

  fn stand_in(self) -> Saved {
    Saved {
      layers: @layers,
      boxes: @boxes,
      clays: @clays,
      forms: @forms,
      fragments: @fragments.values(),
      joins: @joins,
    }
  }

  fn from_stand_in(take saved: Saved) -> Register? {
    claim if result is some(register) { register.stand_in() == old saved }

    var register = Register {
      layers: saved.layers,
      boxes: saved.boxes,
      clays: saved.clays,
      forms: saved.forms,
    }

    register.add_all(saved.fragments, saved.joins) catch _ { return none }
    register
  }
}

// Adds many fragments, which bring their own ids, and many joins. It adds all of them or none.
// It lets twins in, since a saved register may have them. A sheet's are refused as it's read.
pub fn Register.add_all(edit self, new_fragments: [Fragment], new_joins: [Join]) {
  claim if fails { identical(self, old self) }
  claim every id, it in old @fragments { @fragments.get(id) == it }

  // It adds just what it's given, as it's given.
  claim if succeeds {
    @fragments.values() == (old @fragments).values() + new_fragments
  }

  claim if succeeds { @joins == old @joins + new_joins }
  claim identical((@layers, @boxes, @clays, @forms), old (@layers, @boxes, @clays, @forms))

  // It refuses nothing that would keep the register's rules.
  claim if (old self).could_hold(
    (old @fragments).values() + new_fragments,
    old @joins + new_joins,
  ) {
    succeeds
  }

  var fragments = @fragments
  var numbers = Set.of(@fragments.map((_, it) => spelling_of(it.number)))
  for at, it in new_fragments {
    invariant fragments.values() == @fragments.values() + new_fragments[..at]
    invariant every _, piece in fragments { numbers.has(spelling_of(piece.number)) }
    invariant every number in numbers {
      any piece in @fragments.values() + new_fragments[..at] { spelling_of(piece.number) == number }
    }

    if fragments.has(it.id) or not numbers.add(spelling_of(it.number)) {
      fail Refusal.name_taken(it.number)
    }

    if not @has_all_named_by(it) { fail Refusal.missing }
    fragments[it.id] = it
  }

  var pairs = Set.of(@joins.map(it => it.pair))
  for at, it in new_joins {
    invariant (@joins + new_joins[..at]).all_distinct(join => join.pair)
    invariant every join in @joins + new_joins[..at] { pairs.has(join.pair) }
    invariant every pair in pairs {
      any join in @joins + new_joins[..at] { join.pair == pair }
    }

    if not (fragments.has(it.pair.first) and fragments.has(it.pair.second)) { fail Refusal.missing }
    if not pairs.add(it.pair) { fail Refusal.already_joined }
  }

  extended = @joins + new_joins
  check_rims(fragments.values(), extended)
  @fragments = fragments
  @joins = extended
}

spec fn Register.could_hold(self, fragments: [Fragment], joins: [Join]) -> Bool {
  (every it in fragments { @has_all_named_by(it) })
    and (every later in 0..fragments.size {
      every at in 0..later {
        fragments[at].id != fragments[later].id
          and spelling_of(fragments[at].number) != spelling_of(fragments[later].number)
      }
    })
    and (every join in joins {
      (any it in fragments { it.id == join.pair.first })
        and any it in fragments { it.id == join.pair.second }
    })
    and joins.all_distinct(it => it.pair)
    and rims_fit(fragments, joins)
}

// Every register passes the checks that it meets when it's opened, and loses nothing in them.
pub proof fn saved_register_opens(register: Register) {
  claim Register.from_stand_in(register.stand_in()) == register
}
