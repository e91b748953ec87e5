// Notices about the register as a whole.
import ../storehouse
import ../transfers

pub view ExampleBanner() {
  if not storehouse.is_example { return }
  <div class="example row screen-only">
    <span>"This storehouse is made up, so try anything."</span>
    <button class="link" on.click={await transfers.start_empty()}>"Start my own register"</button>
  </div>
}

pub view StorageWarnings() {
  if storehouse.has_save_failed {
    <div class="alert danger" role="alert">
      <span>
        "This browser couldn't save the register. Download a backup before you close the page."
      </span>
      <button class="small" on.click={transfers.download_backup()}>"Download it now"</button>
    </div>
  }
  if storehouse.is_unreadable {
    <div class="alert danger" role="alert">
      <span>
        "The register that was saved here can't be read, so this is the example. Keep a copy before you change anything, since it may be possible to mend it."
      </span>
      <button class="small" on.click={transfers.download_unreadable()}>
        "Download what was saved"
      </button>
    </div>
  }
}
