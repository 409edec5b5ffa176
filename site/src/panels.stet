// The sheets that can be laid over the desk, one at a time.
import widgets/dialog
import ./drafting
import ./guide { Guide }
import ./recording
import ./register { Register }

pub table Panel | title: Str {
  register      | "All cases"
  guide         | "The clerk’s guide"
}

var shown: Panel? = none

pub fn open(panel: Panel) { @shown = panel }

fn close() {
  @shown = none
  Window.focus("line")
}

pub view OpenPanel() {
  panel = @shown else return

  <dialog.Dialog class="panel" aria-label={panel.title} on.close={close()}>
    <h2>{panel.title}</h2>
    match panel {
      :guide => <Guide
        on.start_afresh={
          close()
          recording.start_afresh()
        }
      />
      :register => <Register
        on.pick={
          close()
          drafting.pick_case(value)
        }
      />
    }
    // It comes last so that the focus starts in the panel's own first field.
    <button class="ghost small close" on.click={close()}>
      "Close"<kbd aria-hidden="true">"Esc"</kbd>
    </button>
  </dialog.Dialog>
}
