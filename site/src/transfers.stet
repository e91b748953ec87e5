// Moving the register to and from files, and starting over.
import browser
import json { Json }
import locale
import widgets/dialog
import ./example { example_register }
import ./lists
import ./rules/register { Register }
import ./rules/report
import ./rules/spreadsheet
import ./storehouse
import ./storehouse/retrying
import ./storehouse/unreadable

// A backup leaves out the pieces' origins, which only serve this browser's ticks.
data Backup { register: Register, is_example: Bool = false }
Backup is Json { is_saved = true }

fn download(text: Str, ending: Str) {
  day = locale.local_date(Clock.now()).map(date => "-{date}") else ""
  Files.download(File([text], "pottery-register{day}.{ending}"))
}

pub fn download_backup() {
  download(json.encode(Backup { register: storehouse.register }), "json")
}

pub fn download_spreadsheet() { download(spreadsheet.to_csv(storehouse.register), "csv") }

// The layers go dig by dig, as on their screen.
pub fn download_counts() {
  layers = lists.digs.flat_map(dig => dig.items.map(it => it.id))
  download(report.to_csv(storehouse.register, storehouse.groups, layers), "counts.csv")
}

pub fn download_unreadable(text: Str) { download(text, "damaged.json") }

pub fn discard_unreadable(text: Text) {
  is_sure = await dialog.confirm(
    "Discard this copy?",
    detail: "It has {text.size.with_noun("byte", "bytes")}, and can't be brought back. To keep it, download it first.",
    accept: "Discard it",
    is_destructive: true,
  )
  if is_sure { unreadable.discard(text) }
}

// Gives what was wrong with the file, if anything.
pub fn open_backup(file: File) -> Text? {
  refusal = "{Files.name(file)} isn't a backup of a register, or it's damaged. Nothing was changed."
  text = await Files.read_text(file) else return refusal
  backup = json.try_decode<Backup>(text) else return refusal
  if backup.register.repeated_name() is some(name) {
    return "{name} is in {Files.name(file)} twice. Nothing was changed."
  }

  await replace_with(backup, "Opened {Files.name(file)}.")
  none
}

// Gives what was wrong with the file, if anything.
pub fn add_spreadsheet(file: File) -> Text? {
  name = Files.name(file)
  sheet = await Files.read_text(file)
    else return "Nothing was added. Save {name} as “CSV UTF-8”, and try again."
  is_added = await retrying.change_slowly(
    "Added the fragments in {name}.",
    it => spreadsheet.with_rows_from(it, sheet),
  ) catch bad {
    return "Nothing was added from {name}. {bad.reason}"
  }

  if not is_added {
    return "Nothing was added from {name}, since another tab kept saving meanwhile. Add it again."
  }

  unread = spreadsheet.unread_columns(sheet) catch _ { panic("the sheet has just been read") }
  if unread.is_empty() { return none }
  "The fragments in {name} were added without {unread.join(", ")}. If that's a mistake, undo, correct the headings, and add the file again."
}

pub fn start_empty() {
  await replace_with(Backup { register: Register() }, "Started an empty register.")
}

pub fn load_example() {
  await replace_with(
    Backup { register: example_register(), is_example: true },
    "Loaded the example.",
  )
}

fn replace_with(backup: Backup, summary: Str) {
  if storehouse.register != Register() and storehouse.register != example_register() {
    count = storehouse.register.fragments.size.with_noun("fragment", "fragments")
    detail = "It has {count}. To keep it, download a backup first."
    is_sure = await dialog.confirm(
      "Replace this register?",
      detail: detail,
      accept: "Replace it",
      is_destructive: true,
    )
    if not is_sure { return }
  }

  storehouse.replace_all(backup.register, backup.is_example, summary)
}
