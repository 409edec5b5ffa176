// What each key does. The buttons run the same actions, and the views only pass their events here.
// The one exception is the list of names in `line`, which has first claim on a key while it shows.
import unicode
import widgets/shortcuts { Command }
import ./drafting
import ./open_week
import ./panels
import ./recording

// On a Mac, this is ⌘Z.
pub const ctrl_z = "mod+z"

pub type Action =
  | submit
  | call_next
  | toggle_counting
  | later
  | earlier
  | next_week
  | previous_week
  | clear
  // This only changes the line, by taking back its last change.
  | take_back_text
  // This changes the diary, by undoing its last entry. It's all that the Undo button does.
  | undo_entry
  | rise
  | open_register
  | open_guide

// The guide lists these. Enter isn't among them, since it depends on where the focus is.
pub const commands: List<Command<Action>> = [
  Command { id: :call_next, label: "Call the next case, from a clear line", keys: "space" },
  Command { id: :toggle_counting, label: "Count or exclude this delay", keys: "f8" },
  Command { id: :toggle_counting, label: "The same, unless the line has a !", keys: "=" },
  Command { id: :later, label: "Offer the next workable session", keys: "down" },
  Command { id: :earlier, label: "Step back, or to the last day in time", keys: "up" },
  Command { id: :previous_week, label: "Turn back a week", keys: "pageup" },
  Command { id: :next_week, label: "Turn forward a week", keys: "pagedown" },
  Command { id: :clear, label: "Clear the line", keys: "escape" },
  Command {
    id: :take_back_text,
    label: "Take back new text, then undo the last entry",
    keys: ctrl_z,
  },
  Command { id: :rise, label: "Rise for the day, once the call is done", keys: "f4" },
  Command { id: :open_register, label: "List all the cases", keys: "f2" },
  Command { id: :open_guide, label: "Show this guide", keys: "f1" },
]

pub fn run(chosen: Action) {
  match chosen {
    :submit => recording.submit()
    :call_next => drafting.call_next_case()
    :toggle_counting => drafting.toggle_counting()
    :later => drafting.offer_later()
    :earlier => drafting.offer_earlier()
    :next_week => open_week.turn_to(open_week.monday + 7)
    :previous_week => open_week.turn_to(open_week.monday - 7)
    :clear => drafting.clear()
    :take_back_text => drafting.take_back()
    :undo_entry => recording.undo()
    :rise => recording.rise()
    :open_register => panels.open(:register)
    :open_guide => panels.open(:guide)
  }

  Window.focus("line")
}

// A shortcuts.Listener would leave most of these keys to the text field, where the clerk always is.
pub fn press(event: KeyEvent) {
  pressed = shortcuts.keys_of(event) else return
  if action_for(pressed, event) is some(chosen) {
    event.prevent_default()
    if not event.repeat or may_repeat(chosen) { run(chosen) }
  } else if not event.in_text_field {
    press_astray(pressed, event)
  }
}

// What a command's key does just now. It's none if the key is left to the field or the button.
fn action_for(pressed: Str, event: KeyEvent) -> Action? {
  match (try commands.first_where(command => command.keys == pressed)).id {
    :call_next if not drafting.draft.line.is_empty() or is_on_a_button(event) => none
    :toggle_counting if pressed == "=" and drafting.is_equals_text => none
    // After a Tab the arrows scroll, since a small window can't show the whole week.
    :later | :earlier if is_on_a_button(event) => none
    :take_back_text => ctrl_z_action()
    chosen => chosen
  }
}

fn is_on_a_button(event: KeyEvent) -> Bool { not event.in_text_field and not event.target_is_self }

// Whether holding the key down does it again.
fn may_repeat(chosen: Action) -> Bool {
  chosen is :later | :next_week | :previous_week | :take_back_text
}

// Ctrl+Z takes back new text while there is any, since she's then undoing a slip of the finger, and
// not a date that the room has heard. From a clear line it undoes the last entry. Only the first
// may repeat, so holding it down stops at a clear line.
fn ctrl_z_action() -> Action {
  if drafting.has_new_text { :take_back_text } else { :undo_entry }
}

pub fn is_ctrl_z(event: KeyEvent) -> Bool { shortcuts.keys_of(event) == ctrl_z }

// The browser has an Undo and a Redo of its own, whose history has pieces of earlier lines, so
// neither may edit the line. Its Undo takes back new text in the page's way, and never an entry.
pub fn replace_browser_history(event: TextEvent) {
  if event.input_type is not "historyUndo" | "historyRedo" { return }
  event.prevent_default()

  // It may come from the browser's menu, but also from a sheet that lies over the desk.
  has_focus = Window.find("#line", "id").has(("line", true))
  if event.input_type == "historyUndo" and has_focus { run(:take_back_text) }
}

// Enter runs `:submit` from three places. On the line, the browser submits the form. After a stray
// click, it comes to `press_astray`. And the Tab that lets her scroll lands on the ruling's button,
// which sends it here. Every other button keeps Enter for itself.
pub fn press_on_ruling(event: KeyEvent) {
  if event.key != "Enter" { return }
  event.prevent_default()
  run(:submit)
}

// A stray click takes the focus off the line, but the clerk's next keys are still meant for it.
fn press_astray(pressed: Str, event: KeyEvent) {
  if pressed is "enter" | "space" and is_on_a_button(event) { return }
  if pressed == "enter" {
    run(:submit)
  } else if pressed == "backspace" {
    kept = max(unicode.grapheme_count(drafting.draft.line) - 1, 0)
    drafting.type_line(copy unicode.first_graphemes(drafting.draft.line, kept))
  } else if event.key.char_count() == 1 and not (event.ctrl or event.meta or event.alt) {
    drafting.type_line(drafting.draft.line + event.key)
  } else {
    return
  }

  event.prevent_default()
  Window.focus("line")
  Window.place_caret("line", drafting.draft.line)
}
