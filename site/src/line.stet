// The line on which the clerk types.
import widgets/combobox
import widgets/shortcuts
import ./desk
import ./drafting
import ./keys
import ./listings

pub view Line() {
  live matches = listings.named(desk.diary, drafting.draft.line)
  live list = combobox.choices(@matches, mode: :in_text, on.pick: drafting.pick_case(value.number))

  // While names are on offer, the list has first claim on the keys, and a space picks one too.
  fn press(event: KeyEvent) {
    if event.key == " " and @list.is_showing and @list.active is some(index) {
      event.prevent_default()
      @list.pick(index)
    } else if @list.press(event) {
      event.stop_propagation()
    } else if keys.is_ctrl_z(event) {
      // The key goes on to `keys.press`. If that takes back a name, the names are offered again.
      @list.start_over()
    }
  }

  <form on.submit={keys.run(:submit)}>
    <input
      id="line"
      aria-label="Case, interval and length"
      aria-autocomplete="list"
      aria-controls={@list.id}
      aria-activedescendant={@list.active_id}
      aria-describedby="prompt"
      aria-invalid={drafting.was_refused}
      placeholder={invitation()}
      autofocus
      autocomplete="off"
      autocapitalize="none"
      spellcheck="false"
      value={drafting.draft.line}
      on.input={
        drafting.type_line(value, after_caret: value[event.selection?.1 else value.size..])
        @list.start_over()
      }
      on.beforeinput={keys.replace_browser_history(event)}
      on.keydown={press(event)}
      on.blur={@list.close()}
    />
    <combobox.Listbox list={@list} popup_label="Cases">
      view row(found) { "{found.number} {found.name}" }
    </combobox.Listbox>
    <button
      type="button"
      class="counting"
      class.excluded={not drafting.draft.is_counted}
      disabled={drafting.notice is not none}
      on.click={keys.run(:toggle_counting)}
      on.keydown={keys.press_on_ruling(event)}
    >
      if drafting.draft.is_counted { "Delay counts" } else { "Delay excluded" }
      <kbd aria-hidden="true">
        if drafting.is_equals_text { "F8" } else { "=" }
      </kbd>
    </button>
    <button class="primary">
      if drafting.notice is none { "Book" } else { "Note" }
      <kbd aria-hidden="true">"Enter"</kbd>
    </button>
    <button
      type="button"
      class="undo"
      aria-label="Undo"
      disabled={desk.last_change is none}
      on.click={keys.run(:undo_entry)}
    >
      "Undo"
      if not drafting.has_new_text { <shortcuts.KeyCaps keys={keys.ctrl_z}/> }
    </button>
  </form>
}

fn invitation() -> Text {
  next = desk.waiting.first() else return "Type a case to move its date"
  "Type a case, or press Space for {next.number} {next.case.surname}"
}
