// The keys that work the desk. The buttons run the same actions.
import unicode
import widgets/shortcuts { Command }
import ./desk
import ./panels

pub type Action =
  | call_next
  | toggle_counting
  | later
  | earlier
  | next_week
  | previous_week
  | clear
  | take_back
  | undo
  | rise
  | open_register
  | open_guide

pub const commands: List<Command<Action>> = [
  Command { id: :call_next, label: "Call the next case, from a clear line", keys: "space" },
  Command { id: :toggle_counting, label: "Count or exclude this delay", keys: "f8" },
  Command { id: :toggle_counting, label: "The same, unless the line has a !", keys: "=" },
  Command { id: :later, label: "Offer the next workable session", keys: "down" },
  Command { id: :earlier, label: "Step back, or to the last day in time", keys: "up" },
  Command { id: :previous_week, label: "Turn back a week", keys: "pageup" },
  Command { id: :next_week, label: "Turn forward a week", keys: "pagedown" },
  Command { id: :clear, label: "Clear the line", keys: "escape" },
  Command { id: :take_back, label: "Take back new text, then undo the last entry", keys: "mod+z" },
  Command { id: :rise, label: "Rise for the day, once the call is done", keys: "f4" },
  Command { id: :open_register, label: "List all the cases", keys: "f2" },
  Command { id: :open_guide, label: "Show this guide", keys: "f1" },
]

pub fn run(chosen: Action) {
  match chosen {
    :call_next => desk.call_next_case()
    :toggle_counting => desk.toggle_counting()
    :later => desk.offer_later()
    :earlier => desk.offer_earlier()
    :next_week => desk.turn_to(desk.monday + 7)
    :previous_week => desk.turn_to(desk.monday - 7)
    :clear => desk.clear()
    // While she types, she's undoing a slip of the finger, and not a date that the room has heard.
    :take_back => if desk.has_new_typing { desk.take_back() } else { desk.undo() }
    :undo => desk.undo()
    :rise => desk.rise()
    :open_register => panels.open(:register)
    :open_guide => panels.open(:guide)
  }

  Window.focus("line")
}

// A shortcuts.Listener would leave most of these keys to the text field, where the clerk always is.
pub fn press(event: KeyEvent) {
  pressed = shortcuts.keys_of(event) else return
  if commands.first_where(command => command.keys == pressed) is some(command)
      and applies(command, event) {
    event.prevent_default()
    if not event.repeat or may_repeat(command.id) { run(command.id) }
  } else if not event.in_text_field {
    redirect_to_line(event, pressed)
  }
}

fn applies(command: Command<Action>, event: KeyEvent) -> Bool {
  match command.id {
    :call_next => desk.draft.line.is_empty() and not is_on_a_button(event)
    :toggle_counting => not (command.keys == "=" and desk.is_equals_text)
    // After a Tab the arrows scroll, since a small window can't show the whole week.
    :later | :earlier => not is_on_a_button(event)
    else => true
  }
}

fn is_on_a_button(event: KeyEvent) -> Bool { not event.in_text_field and not event.target_is_self }

fn may_repeat(chosen: Action) -> Bool {
  chosen is :later | :next_week | :previous_week or (chosen == :take_back and desk.has_new_typing)
}

// A stray click takes the focus off the line, but the clerk's next keys are still meant for it.
fn redirect_to_line(event: KeyEvent, pressed: Str) {
  if pressed is "enter" | "space" and is_on_a_button(event) { return }
  if pressed == "enter" {
    desk.submit()
  } else if pressed == "backspace" {
    kept = max(unicode.grapheme_count(desk.draft.line) - 1, 0)
    desk.type_line(copy unicode.first_graphemes(desk.draft.line, kept))
  } else if event.key.char_count() == 1 and not (event.ctrl or event.meta or event.alt) {
    desk.type_line(desk.draft.line + event.key)
  } else {
    return
  }

  event.prevent_default()
  Window.focus("line")
  Window.place_caret("line", desk.draft.line)
}
