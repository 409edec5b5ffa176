// The sheets that can be laid over the desk, one at a time.
import widgets/dialog
import ./desk
import ./register { Register }

pub table Panel | title: Str {
  register      | "All cases"
}

var shown: Panel? = none

pub fn open(panel: Panel) { @shown = panel }

pub fn close() {
  @shown = none
  Window.focus("line")
}

pub view OpenPanel() {
  panel = @shown else return

  <dialog.Dialog class="panel" aria-label={panel.title} on.close={close()}>
    <h2>{panel.title}</h2>
    match panel {
      :register => <Register
        on.pick={
          close()
          desk.call_case(value)
        }
      />
    }
    // It comes last so that the focus starts in the panel's own first field.
    <button class="ghost small close" on.click={close()}>
      "Close"<kbd aria-hidden="true">"Esc"</kbd>
    </button>
  </dialog.Dialog>
}
