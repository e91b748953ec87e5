// Notices about the register as a whole.
import ../storehouse
import ../storehouse/collisions
import ../storehouse/unreadable
import ../transfers

pub view ExampleBanner() {
  if not storehouse.is_example { return }
  <div class="example row screen-only">
    <span>"This storehouse is made up, so try anything."</span>
    <button class="link" on.click={await transfers.start_empty()}>"Start my own register"</button>
  </div>
}

pub view StorageWarnings() {
  if storehouse.has_save_failed {
    <div class="alert danger" role="alert">
      <span>
        "This browser couldn't save the register. Download a backup before you close the page."
      </span>
      <button class="small" on.click={transfers.download_backup()}>"Download it now"</button>
    </div>
  }
  if collisions.is_overwritten {
    <div class="alert danger" role="alert">
      <span>
        "A change that you made here wasn't saved after all, since another tab saved at the same instant. Check your latest work."
      </span>
      <button class="small" on.click={collisions.dismiss()}>"I've checked"</button>
    </div>
  }
  if not unreadable.texts.is_empty() { <UnreadableCopies texts={unreadable.texts}/> }
}

view UnreadableCopies(texts: [Text]) {
  <div class="alert danger screen-only" role="alert">
    <span>
      if texts.size == 1 {
        "A register that was saved here can't be read. It's kept until you discard it, since it may be possible to mend it."
      } else {
        "{texts.size} registers that were saved here can't be read. Each is kept until you discard it, since it may be possible to mend it."
      }
      if storehouse.is_untouched_example { " For now, this is the example." }
    </span>
    for at, text in texts key text {
      <div class="copy row" role="group" aria-label="Copy {at + 1}">
        if texts.size > 1 {
          <b>"Copy {at + 1}"</b>
          <span>{text.size.with_noun("byte", "bytes")}</span>
        }
        <button class="small" on.click={transfers.download_unreadable(text)}>
          "Download what was saved"
        </button>
        <button class="small" on.click={await transfers.discard_unreadable(text)}>
          "Discard this copy"
        </button>
      </div>
    }
  </div>
}
