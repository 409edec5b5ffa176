// The line on which the clerk types.
import widgets/shortcuts
import ./desk
import ./keys

pub view Line() {
  <form
    on.submit={
      desk.book()
      Window.focus("line")
    }
  >
    <input
      id="line"
      aria-label="Case, interval and length"
      aria-describedby="prompt"
      aria-invalid={desk.was_refused}
      placeholder={invitation()}
      autofocus
      autocomplete="off"
      autocapitalize="none"
      spellcheck="false"
      value={desk.draft.line}
      on.input={desk.type_line(value)}
    />
    <button
      type="button"
      class="counting"
      class.excluded={not desk.draft.is_counted}
      on.click={keys.run(:toggle_counting)}
    >
      if desk.draft.is_counted { "Delay counts" } else { "Delay excluded" }
      <kbd aria-hidden="true">"="</kbd>
    </button>
    <button class="primary">"Book"<kbd aria-hidden="true">"Enter"</kbd></button>
    <button
      type="button"
      class="undo"
      aria-label="Undo"
      disabled={desk.last_order is none}
      on.click={keys.run(:undo)}
    >
      "Undo"
      if not desk.has_new_typing { <shortcuts.KeyCaps keys="mod+z"/> }
    </button>
  </form>
}

fn invitation() -> Text {
  next = desk.waiting.first() else return "Type a case to move its date"
  "Space for {next.number} {next.case.surname}, or type a case"
}
