// The saves that led to a register. A browser has no lock on its storage, so a tab can save over
// what another has saved in the same instant. The other tab can tell from these that it has.
import json { Json }
import ./stamps { Stamp }

const most_kept = 20

// Each save draws a stamp at random, and the newest is last.
pub type SaveTrail { stamps: List<Stamp> = [] }
pub SaveTrail is Json

pub fn SaveTrail.new() -> SaveTrail { SaveTrail {} }

pub fn SaveTrail.add(edit self, stamp: Stamp) {
  @stamps.push(stamp)
  if @stamps.size > most_kept { _ = @stamps.remove(0) }
}

pub fn SaveTrail.latest(self) -> Stamp? { @stamps.last() }

// Whether these have passed over the latest of `own`, and not just outlived it. An older version
// of the page keeps no stamps, which shows nothing.
pub fn SaveTrail.leave_out(self, own: SaveTrail) -> Bool {
  latest = own.latest() else return false
  if @stamps.is_empty() or @stamps.has(latest) { return false }
  @stamps.size < most_kept or @stamps.any(it => own.stamps.has(it))
}
