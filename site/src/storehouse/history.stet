// The changes that this tab can undo and redo.
import extra/undo { History }
import ./contents { Contents }

// The contents at one time, and the change that led to them.
data Version { contents: Contents, summary: Text }

// The contents to save for an undo or a redo, and the change that it's of.
pub data Step { contents: Contents, summary: Text }

var versions = History<Version>.new(max_steps: 50)
var last_summary = ""

pub live can_undo = @versions.can_undo()
pub live can_redo = @versions.can_redo()

pub fn record(before: Contents, summary: Str) {
  @versions.record(Version { contents: before, summary: @last_summary })
  @last_summary = summary
}

pub fn forget() { @versions.clear() }

pub fn step_back(now: Contents) -> Step? {
  var version = Version { contents: now, summary: @last_summary }
  if not @versions.undo(edit version) { return none }
  undone = copy @last_summary
  @last_summary = version.summary
  Step { contents: version.contents, summary: undone }
}

pub fn step_forward(now: Contents) -> Step? {
  var version = Version { contents: now, summary: @last_summary }
  if not @versions.redo(edit version) { return none }
  @last_summary = version.summary
  Step { contents: version.contents, summary: version.summary }
}
