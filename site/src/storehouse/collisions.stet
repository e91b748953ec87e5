// Notices when another tab has saved over this one's save, without having seen it.
import ../rules/save_trail { SaveTrail }

// The saves up to this tab's latest.
var own_saves = SaveTrail()
pub var is_overwritten = false

pub fn note_own_save(saves: SaveTrail) { @own_saves = saves }

pub fn note_other_save(saves: SaveTrail) {
  if saves.leave_out(@own_saves) {
    @is_overwritten = true
    @own_saves = SaveTrail()
  }
}

pub fn dismiss() { @is_overwritten = false }
