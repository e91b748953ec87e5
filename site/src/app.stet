// A storehouse's register of pottery fragments. This file has the frame round every screen.
import calls { CallError }
import icons { Icon }
import router
import widgets/dialog { ConfirmDialog }
import widgets/shortcuts { Command }
import widgets/toasts { ToastList }
import widgets/tooltips { Tooltips }
import ./screens/boxes
import ./screens/files
import ./screens/fragment
import ./screens/fragments
import ./screens/layers
import ./screens/vessel
import ./screens/vessels
import ./storehouse
import ./storehouse/history
import ./storehouse/unreadable
import ./views/banners { StorageWarnings }

// A register that can't be read is discarded only once the person has agreed.
claim before unreadable.discard(_) { dialog.confirm returned true }

type Action = undo | redo

const commands: List<Command<Action>> = [
  Command { id: Action.undo, label: "Undo", keys: "mod+z" },
  Command { id: Action.redo, label: "Redo", keys: "mod+shift+z" },
]

fn run(action: Action) {
  match action {
    :undo => storehouse.undo_change()
    :redo => storehouse.redo_change()
  }
}

pub view Frame(children: view()) {
  var listener = shortcuts.Listener()

  <div
    class="shell"
    on.keydown={if @listener.press(event, commands) is some(action) { run(action) }}
  >
    <header>
      <a class="brand" href="/"><Icon name={icons.amphora}/>"Fragment Register"</a>
      <nav>
        <NavLink href="/" section="vessels"><Icon name={icons.amphora}/>"Vessels"</NavLink>
        <NavLink href="/fragments" section="fragments">
          <Icon name={icons.puzzle}/>"Fragments"
        </NavLink>
        <NavLink href="/layers" section="layers"><Icon name={icons.layers}/>"Layers"</NavLink>
        <NavLink href="/boxes" section="boxes"><Icon name={icons.archive}/>"Boxes"</NavLink>
        <NavLink href="/files" section="files"><Icon name={icons.folder_open}/>"Files"</NavLink>
      </nav>
      <div class="row tight screen-only">
        <button
          class="ghost icon"
          aria-label="Undo"
          data-tip="Undo"
          disabled={not history.can_undo}
          on.click={run(:undo)}
        >
          <Icon name={icons.undo_2}/>
        </button>
        <button
          class="ghost icon"
          aria-label="Redo"
          data-tip="Redo"
          disabled={not history.can_redo}
          on.click={run(:redo)}
        >
          <Icon name={icons.redo_2}/>
        </button>
      </div>
    </header>
    <main class="flow">
      <StorageWarnings/>
      children()
    </main>
    <ConfirmDialog/>
    <ToastList/>
    <Tooltips/>
  </div>
}

view NavLink(section: Str, children: view(), ...a) {
  live current = router.segments().first() else "vessels"

  <a aria-current={if @current == section { "page" }} ...>
    children()
  </a>
}

view NotFound(_error: CallError) at else in Frame {
  <Missing what="page"/>
}

pub view Missing(what: Str) {
  <title>"Not found · Pottery Fragment Register"</title>
  <h1>"There's no such {what}"</h1>
  <p><a href="/">"See the vessels"</a></p>
}
