// The register, and the changes to its fragments and joins. Those to its layers, boxes, clays and
// forms are in listed.stet. A change that's refused leaves it as it was.
import json { Json }
import unicode
import ./finds { Clay, Form, Fragment, Id, Layer, ListKind, StorageBox, max_id }
import ./joins { Certainty, Join, Pair, are_connected }
import ./measures { full_circle, percent }
import ./merging {
  are_merged, is_with_either, merge_unites_two_groups, merged_joins, merged_rim, one_rim_decides,
  unite_two_groups,
}
import ./naming { NameIndex, Named, first_repeat, is_name_taken, known_as, meant_by, spelling_of }
import ./rims { loose_piece_fits, overfull_rim, rims_fit, rims_fit_fewer_joins }

part intake
part listed
part saving

pub type Register {
  pub readonly layers: Map<Id, Layer> = Map(),
  pub readonly boxes: Map<Id, StorageBox> = Map(),
  pub readonly clays: Map<Id, Clay> = Map(),
  pub readonly forms: Map<Id, Form> = Map(),
  pub readonly fragments: Map<Id, Fragment> = Map(),
  pub readonly joins: List<Join> = [],
}
  // A vessel's rim pieces never total more than a full circle.
  claim rims_fit(@fragments.values(), @joins)
  // Nothing names a layer, a box, a clay, a form or a fragment that isn't there.
  claim every id, it in @fragments {
    it.id == id
      and @layers.has(it.findspot.layer)
      and @boxes.has(it.home_box)
      and @clays.has(it.clay)
      and if it.form is some(form) { @forms.has(form) }
  }
  claim every it in @joins {
    @fragments.has(it.pair.first) and @fragments.has(it.pair.second)
  }
  // Two fragments are joined once at most, so a pair has just one certainty.
  claim @joins.all_distinct(it => it.pair)
  // No two fragments' numbers are spelled the same, though older ones may be twins.
  claim every id, it in @fragments {
    every other_id, other in @fragments {
      id == other_id or spelling_of(it.number) != spelling_of(other.number)
    }
  }

pub type Refusal =
  | rim_overfull(number: Text, total: Int)
  | already_joined
  | name_taken(Text)
  | in_use
  | missing
  | outdated
  | full

pub fn Refusal.explanation(self) -> Text {
  match self {
    :rim_overfull(number, total) =>
      "The vessel with {number} would have {percent(total)} of a rim, which is over a full circle."
    :already_joined => "Those two fragments are already joined."
    :name_taken(name) => "{name} is already in the register."
    :in_use => "It can't be removed while fragments are recorded under it."
    :missing => "Something that this needs has been removed from the register."
    :outdated =>
      "It has been changed in another tab since this was opened. Open it again to see how."
    :full => "The register is full."
  }
}

pub fn Register.new() -> Register { Register {} }

// Finds a fragment by the number that's written on it.
pub fn Register.find_fragment(self, number: Str) -> Id? {
  pieces = @fragments.values()
  meant_by(spelling_of(number), pieces).map(at => pieces[at].id)
}

// A record as a person saw it, when they chose to correct or remove it. By the time that they save,
// another tab may have changed it, or given its id to a new record.
pub data Seen<T> { id: Id, record: T }

pub fn seen_in<T: Copy + Owned>(records: Map<Id, T>, id: Id?) -> Seen<T>? {
  known = try id
  Seen { id: known, record: try records.get(known) }
}

spec fn is_current<T: Equal + Copy>(seen: Seen<T>, records: Map<Id, T>) -> Bool {
  records.get(seen.id) == seen.record
}

fn check_current<T: Equal>(seen: Seen<T>, records: Map<Id, T>) {
  record = records.get(seen.id) else fail Refusal.missing
  if record != seen.record { fail Refusal.outdated }
}

// Nothing is overwritten or removed but the very record that the person saw.
spec fn spares_unseen<T: Equal + Copy>(now: Map<Id, T>, was: Map<Id, T>, seen: Seen<T>?) -> Bool {
  every id, it in was {
    now.get(id) == it or (seen is some(one) and one.id == id and one.record == it)
  }
}

pub fn next_id<T>(taken: Map<Id, T>) -> Id {
  claim if succeeds { not taken.has(result) }

  last: Int = taken.keys().max() else 0
  Id.of(last + 1) else fail Refusal.full
}

// The id to save a record under, which is a new one if it has none yet.
fn id_for<T: Equal>(known: Seen<T>?, taken: Map<Id, T>) -> Id {
  seen = known else return next_id(taken)
  check_current(seen, taken)
  seen.id
}

fn check_rims(fragments: [Fragment], joins: [Join]) {
  claim succeeds == rims_fit(fragments, joins)

  if overfull_rim(fragments, joins) is some((number, total)) {
    fail Refusal.rim_overfull(number, total)
  }
}

// The record is under the id that it was known by, or else a new one, and no other has changed.
spec fn is_saved_in<T: Equal + Copy>(
  now: Map<Id, T>,
  was: Map<Id, T>,
  known: Seen<T>?,
  id: Id,
  record: T,
) -> Bool {
  now.get(id) == record
    and (if known is some(seen) { seen.id == id } else { not was.has(id) })
    and every other: Id { other == id or now.get(other) == was.get(other) }
}

// A correction is to a record that's still as it was seen, and a new record needs an id to be left.
spec fn has_place<T: Equal + Copy>(known: Seen<T>?, records: Map<Id, T>) -> Bool {
  if known is some(seen) { is_current(seen, records) } else { not records.has(max_id) }
}

// The name is the record's own already, or else no other has it.
spec fn is_name_free<T>(
  records: Map<Id, T>,
  known: Seen<T>?,
  record: T,
  name_of: fn(T) -> Text,
) -> Bool {
  (known is some(seen) and spelling_of(name_of(seen.record)) == spelling_of(name_of(record)))
    or every id, it in records {
      known?.id == id or known_as(name_of(it)) != known_as(name_of(record))
    }
}

// If two records share a name, then each already had the very name that it has.
spec fn makes_no_twins<T>(now: Map<Id, T>, was: Map<Id, T>, name_of: fn(T) -> Text) -> Bool {
  every id, it in now {
    every other_id, other in now {
      id == other_id
        or known_as(name_of(it)) != known_as(name_of(other))
        or (was.get(id) is some(earlier)
          and spelling_of(name_of(earlier)) == spelling_of(name_of(it)))
    }
  }
}

spec fn is_gone_from<T: Equal + Copy>(now: Map<Id, T>, was: Map<Id, T>, id: Id) -> Bool {
  not now.has(id) and every other: Id { other == id or now.get(other) == was.get(other) }
}

// Adds a fragment, or corrects the one that's `known`. The id in `entered` is ignored.
pub fn Register.save_fragment(edit self, known: Seen<Fragment>?, entered: Fragment) -> Id {
  claim makes_no_twins(@fragments, old @fragments, it => it.number)
  claim spares_unseen(@fragments, old @fragments, known)
  claim if fails { identical(self, old self) }
  claim @joins == old @joins
  claim if succeeds {
    is_saved_in(@fragments, old @fragments, known, result, Fragment { ..entered, id: result })
  }

  claim identical((@layers, @boxes, @clays, @forms), old (@layers, @boxes, @clays, @forms))

  // A new fragment never takes another's place, or inherits its joins.
  claim if succeeds and known is none {
    not (old @fragments).has(result) and every it in @joins { not it.pair.has(result) }
  }

  // A valid fragment is accepted, unless it's a correction that would overfill a rim.
  spec is_valid = has_place(known, old @fragments)
    and (old self).has_all_named_by(entered)
    and is_name_free(old @fragments, known, entered, it => it.number)
  claim if is_valid and known is none { succeeds }
  claim if is_valid and known is some(seen) {
    succeeds == rims_fit(corrected(old @fragments, seen.id, entered), old @joins)
  }

  id = id_for(known, @fragments)
  if not @has_all_named_by(entered) { fail Refusal.missing }
  if is_name_taken(@fragments, id, entered) { fail Refusal.name_taken(entered.number) }

  var fragments = @fragments
  fragments[id] = Fragment { ..entered, id }
  proof if known is none { loose_piece_fits(@fragments.values(), fragments[id], @joins) }
  check_rims(fragments.values(), @joins)
  @fragments = fragments
  id
}

spec fn corrected(fragments: Map<Id, Fragment>, id: Id, entered: Fragment) -> [Fragment] {
  fragments.values().map(it => if it.id == id { Fragment { ..entered, id } } else { it })
}

fn Register.has_all_named_by(self, it: Fragment) -> Bool {
  @layers.has(it.findspot.layer)
    and @boxes.has(it.home_box)
    and @clays.has(it.clay)
    and if it.form is some(form) { @forms.has(form) } else { true }
}

// A fragment's joins go with it.
pub fn Register.remove_fragment(edit self, seen: Seen<Fragment>) {
  claim spares_unseen(@fragments, old @fragments, seen)
  claim succeeds == is_current(seen, old @fragments)
  claim if fails { identical(self, old self) }
  claim if succeeds { is_gone_from(@fragments, old @fragments, seen.id) }
  claim if succeeds {
    @joins == (old @joins).filter(it => not it.pair.has(seen.id))
  }

  claim identical((@layers, @boxes, @clays, @forms), old (@layers, @boxes, @clays, @forms))

  check_current(seen, @fragments)
  @joins.retain(it => not it.pair.has(seen.id))
  proof rims_fit_fewer_joins(@fragments.values(), @joins, old @joins)
  @fragments.retain((other, _) => other != seen.id)
}

// Two records of one piece. No record is its own duplicate.
pub data Merge { kept: Seen<Fragment>, duplicate: Seen<Fragment> } where kept.id != duplicate.id

pub fn Merge.between(kept: Seen<Fragment>, duplicate: Seen<Fragment>) -> Merge? {
  if kept.id == duplicate.id { none } else { Merge { kept, duplicate } }
}

// The duplicate goes, and the record that's kept gets nothing from it but its joins.
pub fn Register.merge_duplicate(edit self, merge: Merge) {
  claim if fails { identical(self, old self) }
  claim succeeds
    == (is_current(merge.kept, old @fragments)
      and is_current(merge.duplicate, old @fragments)
      and merged_rim((old @fragments).values(), old @joins, merge.kept.id, merge.duplicate.id)
        <= full_circle)

  // No record changes or goes but the duplicate that the person saw.
  claim spares_unseen(@fragments, old @fragments, merge.duplicate)
  claim if succeeds { is_gone_from(@fragments, old @fragments, merge.duplicate.id) }
  claim if succeeds { @fragments.get(merge.kept.id) == merge.kept.record }
  claim identical((@layers, @boxes, @clays, @forms), old (@layers, @boxes, @clays, @forms))
  claim if succeeds {
    are_merged(@joins, old @joins, merge.kept.id, merge.duplicate.id)
  }

  // No piece of either record's group is cut off, and no other group is drawn in or broken up.
  claim if succeeds {
    every id, _ in @fragments {
      are_connected(@joins, id, merge.kept.id)
        == is_with_either(old @joins, merge.kept.id, merge.duplicate.id, id)
    }
  }

  claim if succeeds {
    unite_two_groups(@joins, old @joins, merge.kept.id, merge.duplicate.id)
  }

  (kept, duplicate) = (merge.kept, merge.duplicate)
  check_current(kept, @fragments)
  check_current(duplicate, @fragments)
  var fragments = @fragments
  fragments.retain((_, it) => it.id != duplicate.id)
  prove fragments.values() == @fragments.values().filter(it => it.id != duplicate.id)
  merged = merged_joins(@joins, kept.id, duplicate.id)
  proof merge_unites_two_groups(merged, @joins, kept.id, duplicate.id)
  proof one_rim_decides(@fragments.values(), merged, @joins, kept.id, duplicate.id)
  check_rims(fragments.values(), merged)
  @fragments = fragments
  @joins = merged
}

// Grouping never changes a fragment's findspot, home box or form, or anything else but the joins.
spec fn only_joins_differ(a: Register, b: Register) -> Bool {
  identical(a.fragments, b.fragments)
    and identical(a.layers, b.layers)
    and identical(a.boxes, b.boxes)
    and identical(a.clays, b.clays)
    and identical(a.forms, b.forms)
}

pub fn Register.add_join(edit self, join: Join) {
  claim only_joins_differ(self, old self)
  claim @joins == if succeeds { old @joins + [join] } else { old @joins }
  claim succeeds
    == (@fragments.has(join.pair.first)
      and @fragments.has(join.pair.second)
      and (every it in old @joins { it.pair != join.pair })
      and rims_fit(@fragments.values(), old @joins + [join]))

  if not (@fragments.has(join.pair.first) and @fragments.has(join.pair.second)) {
    fail Refusal.missing
  }

  if @joins.any(it => it.pair == join.pair) { fail Refusal.already_joined }
  extended = @joins + [join]
  check_rims(@fragments.values(), extended)
  @joins = extended
}

pub fn Register.remove_join(edit self, pair: Pair) {
  claim only_joins_differ(self, old self)
  claim @joins == (old @joins).filter(it => it.pair != pair)

  @joins.retain(it => it.pair != pair)
  proof rims_fit_fewer_joins(@fragments.values(), @joins, old @joins)
}

pub fn Register.set_certainty(edit self, pair: Pair, certainty: Certainty) {
  claim only_joins_differ(self, old self)
  claim @joins.size == old @joins.size
  claim every at in 0..@joins.size { @joins[at].pair == (old @joins)[at].pair }
  claim succeeds == any it in old @joins { it.pair == pair }

  // This pair's join gets the certainty, and every other join keeps its own.
  claim every at, it in @joins {
    it.certainty == if it.pair == pair { certainty } else { (old @joins)[at].certainty }
  }

  position = @joins.find_where(it => it.pair == pair) else fail Refusal.missing
  @joins[position].certainty = certainty
  proof rims_fit_fewer_joins(@fragments.values(), @joins, old @joins)
}
