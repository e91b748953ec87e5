// The changes that a person can make, each with the words that report it and its undoing.
import unicode
import ./rules/entry { Entry }
import ./rules/finds { Clay, Form, Fragment, Id, Layer, StorageBox }
import ./rules/joins { Certainty, Join, Pair }
import ./rules/register { Merge, Seen }
import ./storehouse { change }
import ./views/labels { pair_text }

pub fn add_join(join: Join) {
  change("Joined {pair_text(join.pair)}.", it => it.add_join(join))
}

pub fn remove_join(pair: Pair) {
  change("Removed the join of {pair_text(pair)}.", it => it.remove_join(pair))
}

pub fn set_certainty(pair: Pair, certainty: Certainty) {
  summary = "Marked the join of {pair_text(pair)} as {certainty.name}."
  change(summary, it => it.set_certainty(pair, certainty))
}

// These name their types, since the prover would have to prove the lists' claims for every possible
// type if a public generic function called `Register.save` or `Register.remove`.
pub fn save_layer(known: Seen<Layer>?, layer: Layer) -> Id {
  change("Saved {layer.title()}.", it => it.save(known, layer))
}

pub fn remove_layer(seen: Seen<Layer>) { change("Removed a layer.", it => it.remove(seen)) }

pub fn save_box(known: Seen<StorageBox>?, box: StorageBox) -> Id {
  change("Saved box {box.label}.", it => it.save(known, box))
}

pub fn remove_box(seen: Seen<StorageBox>) { change("Removed a box.", it => it.remove(seen)) }

pub fn save_clay(known: Seen<Clay>?, clay: Clay) -> Id {
  change("Saved {clay.name}.", it => it.save(known, clay))
}

pub fn remove_clay(seen: Seen<Clay>) { change("Removed a clay.", it => it.remove(seen)) }

pub fn save_form(known: Seen<Form>?, form: Form) -> Id {
  change("Saved {form.name}.", it => it.save(known, form))
}

pub fn remove_form(seen: Seen<Form>) { change("Removed a form.", it => it.remove(seen)) }

pub fn save_fragment(known: Seen<Fragment>?, entry: Entry) -> Id {
  change("Saved fragment {unicode.trim(entry.number)}.", it => entry.save(edit it, known))
}

pub fn remove_fragment(seen: Seen<Fragment>) {
  change("Removed fragment {seen.record.number}.", it => it.remove_fragment(seen))
}

pub fn merge_duplicate(merge: Merge) {
  summary = "Merged {merge.duplicate.record.number} into {merge.kept.record.number}."
  change(summary, it => it.merge_duplicate(merge))
}
