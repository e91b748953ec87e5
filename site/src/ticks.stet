// The ticks on the fetch lists. They're kept apart from the register, since a piece that's out on
// the table still has the same home box.
import json { Json }
import storage
import ./rules/finds { Fragment, Id }
import ./rules/stamps { Stamp }
import ./storehouse

// The identities of the pieces that were ticked. A piece that has gone stays here, since an undo
// may bring it back.
data Fetched is Json { numbers: Set<Text> = Set(), stamped: Set<(Stamp, Id)> = Set() }

live fetched = storage.slot("fetched", Fetched {})

pub fn is_ticked(piece: Fragment) -> Bool {
  match storehouse.origins.identity(piece) {
    :stamped(stamp, id) => @fetched.value.stamped.has((stamp, id))
    :numbered(number) => @fetched.value.numbers.has(number)
  }
}

pub fn mark(pieces: [Fragment], is_fetched: Bool) {
  identities = pieces.map(it => storehouse.origins.identity(it))
  @fetched.change(ticked => {
    for identity in identities {
      match identity {
        :stamped(stamp, id) => set_member(edit ticked.stamped, (stamp, id), is_fetched)
        :numbered(number) => set_member(edit ticked.numbers, number, is_fetched)
      }
    }
  })
}

fn set_member<T: Key + Copy + Owned>(edit members: Set<T>, item: T, is_member: Bool) {
  _ = if is_member { members.add(item) } else { members.swap_remove(item) }
}
