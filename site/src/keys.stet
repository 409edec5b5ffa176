// The keys that work the desk. The buttons run the same actions.
import unicode
import widgets/shortcuts { Command }
import ./drafting
import ./open_week
import ./panels
import ./recording

pub type Action =
  | call_next
  | toggle_counting
  | later
  | earlier
  | next_week
  | previous_week
  | clear
  | take_back
  | undo
  | rise
  | open_register
  | open_guide

pub const commands: List<Command<Action>> = [
  Command { id: :call_next, label: "Call the next case, from a clear line", keys: "space" },
  Command { id: :toggle_counting, label: "Count or exclude this delay", keys: "f8" },
  Command { id: :toggle_counting, label: "The same, unless the line has a !", keys: "=" },
  Command { id: :later, label: "Offer the next workable session", keys: "down" },
  Command { id: :earlier, label: "Step back, or to the last day in time", keys: "up" },
  Command { id: :previous_week, label: "Turn back a week", keys: "pageup" },
  Command { id: :next_week, label: "Turn forward a week", keys: "pagedown" },
  Command { id: :clear, label: "Clear the line", keys: "escape" },
  Command { id: :take_back, label: "Take back new text, then undo the last entry", keys: "mod+z" },
  Command { id: :rise, label: "Rise for the day, once the call is done", keys: "f4" },
  Command { id: :open_register, label: "List all the cases", keys: "f2" },
  Command { id: :open_guide, label: "Show this guide", keys: "f1" },
]

pub fn run(chosen: Action) {
  match chosen {
    :call_next => drafting.call_next_case()
    :toggle_counting => drafting.toggle_counting()
    :later => drafting.offer_later()
    :earlier => drafting.offer_earlier()
    :next_week => open_week.turn_to(open_week.monday + 7)
    :previous_week => open_week.turn_to(open_week.monday - 7)
    :clear => drafting.clear()
    // While she types, she's undoing a slip of the finger, and not a date that the room has heard.
    :take_back => if drafting.has_new_text { drafting.take_back() } else { recording.undo() }
    :undo => recording.undo()
    :rise => recording.rise()
    :open_register => panels.open(:register)
    :open_guide => panels.open(:guide)
  }

  Window.focus("line")
}

// A shortcuts.Listener would leave most of these keys to the text field, where the clerk always is.
pub fn press(event: KeyEvent) {
  pressed = shortcuts.keys_of(event) else return
  if commands.first_where(command => command.keys == pressed) is some(command)
      and applies(command, event) {
    event.prevent_default()
    if not event.repeat or may_repeat(command.id) { run(command.id) }
  } else if not event.in_text_field {
    redirect_to_line(event, pressed)
  }
}

fn applies(command: Command<Action>, event: KeyEvent) -> Bool {
  match command.id {
    :call_next => drafting.draft.line.is_empty() and not is_on_a_button(event)
    :toggle_counting => not (command.keys == "=" and drafting.is_equals_text)
    // After a Tab the arrows scroll, since a small window can't show the whole week.
    :later | :earlier => not is_on_a_button(event)
    else => true
  }
}

fn is_on_a_button(event: KeyEvent) -> Bool { not event.in_text_field and not event.target_is_self }

fn may_repeat(chosen: Action) -> Bool {
  chosen is :later | :next_week | :previous_week or (chosen == :take_back and drafting.has_new_text)
}

// A stray click takes the focus off the line, but the clerk's next keys are still meant for it.
fn redirect_to_line(event: KeyEvent, pressed: Str) {
  if pressed is "enter" | "space" and is_on_a_button(event) { return }
  if pressed == "enter" {
    recording.submit()
  } else if pressed == "backspace" {
    kept = max(unicode.grapheme_count(drafting.draft.line) - 1, 0)
    drafting.type_line(copy unicode.first_graphemes(drafting.draft.line, kept))
  } else if event.key.char_count() == 1 and not (event.ctrl or event.meta or event.alt) {
    drafting.type_line(drafting.draft.line + event.key)
  } else {
    return
  }

  event.prevent_default()
  Window.focus("line")
  Window.place_caret("line", drafting.draft.line)
}
