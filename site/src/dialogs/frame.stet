import widgets/dialog { AlertDialog }

// The frame of every dialog. A click outside it does nothing, so a slip can't lose what was typed.
pub view DialogFrame(
  title: Str,
  problem: Str?,
  children: view(),
  buttons: view(),
  on.save,
  on.close,
) {
  <AlertDialog class="dialog-frame" aria-label={title} on.close={on.close()}>
    <form on.submit={on.save()}>
      <h2>{title}</h2>
      children()
      if problem is some(message) { <p class="alert danger" role="alert">{message}</p> }
      <footer>
        <button type="button" class="ghost" on.click={on.close()}>"Close"</button>
        buttons()
      </footer>
    </form>
  </AlertDialog>
}
