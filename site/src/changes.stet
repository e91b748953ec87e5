// The changes that a person can make, each with the words that report it and its undoing.
import ./rules/finds { Clay, Fragment, Id, Layer, StorageBox }
import ./rules/joins { Certainty, Join, Pair }
import ./storehouse { change }
import ./views/labels { pair_text }

pub fn add_join(join: Join) {
  change("Joined {pair_text(join.pair)}.", it => it.add_join(join))
}

pub fn remove_join(pair: Pair) {
  change("Removed the join of {pair_text(pair)}.", it => it.remove_join(pair))
}

pub fn set_certainty(pair: Pair, certainty: Certainty) {
  summary = "Marked the join of {pair_text(pair)} as {certainty.name}."
  change(summary, it => it.set_certainty(pair, certainty))
}

pub fn save_layer(id: Id?, layer: Layer) -> Id {
  change("Saved {layer.title()}.", it => it.save_layer(id, layer))
}

pub fn remove_layer(id: Id) { change("Removed a layer.", it => it.remove_layer(id)) }

pub fn save_box(id: Id?, box: StorageBox) -> Id {
  change("Saved box {box.label}.", it => it.save_box(id, box))
}

pub fn remove_box(id: Id) { change("Removed a box.", it => it.remove_box(id)) }

pub fn save_clay(id: Id?, clay: Clay) -> Id {
  change("Saved {clay.name}.", it => it.save_clay(id, clay))
}

pub fn remove_clay(id: Id) { change("Removed a clay.", it => it.remove_clay(id)) }

pub fn save_fragment(id: Id?, fragment: Fragment) -> Id {
  change("Saved fragment {fragment.number}.", it => it.save_fragment(id, fragment))
}

pub fn remove_fragment(fragment: Fragment) {
  change("Removed fragment {fragment.number}.", it => it.remove_fragment(fragment.id))
}
