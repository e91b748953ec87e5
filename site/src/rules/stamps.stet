// A random number that marks one event. origins.stet stamps each change that brings in pieces, and
// save_trail.stet stamps each save.
pub type Stamp = Int

// A count wouldn't do, since a change that's undone, or that isn't saved, would give its stamp
// back.
pub fn new_stamp() -> Stamp { Random.below(1_000_000_000_000) }
