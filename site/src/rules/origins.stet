// What tells a piece from every other. Its number and its id can't, since a number may be
// corrected, and either may pass to another piece.
import json { Json }
import ./finds { Fragment, Id }
import ./register { Register }
import ./stamps { Stamp }

// A piece has the stamp of the change that brought it in. One that has none was saved before there
// were any, or is in a first visit's example, and goes by the number that it had then.
pub type Identity = stamped(Stamp, Id) | numbered(Text)

pub type Origins {
  // New pieces get ids above all the others, so those that came together share one entry, which has
  // the first of their ids. A later entry overrides an earlier one.
  arrivals: List<(Id, Stamp)> = [],
  // The numbers that pieces had before their first correction.
  first_numbers: Map<Id, Text> = Map(),
}

pub Origins is Json

pub fn Origins.new() -> Origins { Origins {} }

// For a register whose pieces have all just come in.
pub fn Origins.all_from(stamp: Stamp) -> Origins {
  claim every piece: Fragment { result.identity(piece) == :stamped(stamp, piece.id) }

  Origins { arrivals: [(1, stamp)] }
}

pub fn Origins.identity(self, piece: Fragment) -> Identity {
  if @arrivals.last_where(((first, _)) => first <= piece.id) is some((_, stamp)) {
    :stamped(stamp, piece.id)
  } else {
    :numbered(@first_numbers.get(piece.id) else piece.number)
  }
}

// Takes in a change to the register. `stamp` is for any pieces that it has added.
pub fn Origins.follow(edit self, before: Register, after: Register, stamp: Stamp) {
  // A new piece gets the new stamp, whatever its number and its id.
  claim every id, piece in after.fragments {
    before.fragments.has(id) or @identity(piece) == :stamped(stamp, id)
  }

  // Any other is still the piece that it was, however it's been corrected.
  claim every id, piece in after.fragments {
    if before.fragments.get(id) is some(was)
        and every other, _ in after.fragments { before.fragments.has(other) or id < other } {
      @identity(piece) == (old self).identity(was)
    }
  }

  for id, piece in after.fragments {
    invariant @arrivals == old @arrivals
    invariant every other, now in after.fragments {
      if before.fragments.get(other) is some(was) {
        number = if _rest.has(other) { was.number } else { now.number }
        (@first_numbers.get(other) else number) == ((old @first_numbers).get(other) else was.number)
      }
    }

    if before.fragments.get(id) is some(was) and was.number != piece.number {
      _ = @first_numbers.get_or_insert(id, was.number)
    }
  }

  added = after.fragments.keys().filter(id => not before.fragments.has(id))
  if added.min() is some(first) { @arrivals.push((first, stamp)) }
}
