// The clerk's draft, and the edits that lead to it from a clear line. The browser's own history of
// the field won't do, since it knows nothing of what the page writes there.
import ./diary { Draft }

// `after_caret` is the rest of the line, if she made the edit in the middle.
data Edit { before: Draft, after: Draft, after_caret: Text }

pub type Typing {
  pub readonly draft: Draft = Draft {},
  // The line that undo last put back, which another undo may replace without losing any typing.
  returned_line: Text = "",
  edits: List<Edit> = [],
  // Whether her last step was to type a character at the end of the line.
  is_in_word: Bool = false,
}
  // There's an edit to take back just while there's new text, and each of them changed the line.
  claim @edits.is_empty() == is_clear(@draft.line, @returned_line)
  claim if @edits.last() is some(last) {
    last.after.line == @draft.line and (not @is_in_word or last.before.line.size < @draft.line.size)
  }
  claim every at, one in @edits {
    one.before.line != one.after.line
      and is_clear(one.before.line, @returned_line) == (at == 0)
      and (at == 0 or one.before.line == @edits[at - 1].after.line)
  }

fn is_clear(line: Str, returned_line: Str) -> Bool { line.is_blank() or line == returned_line }

pub fn Typing.new() -> Typing { Typing {} }

// A draft that undo has put back, which counts as clear.
pub fn returned(draft: Draft) -> Typing {
  claim result.draft == draft and not result.has_new_text()

  Typing { draft, returned_line: draft.line }
}

pub fn Typing.has_new_text(self) -> Bool { not is_clear(@draft.line, @returned_line) }

pub fn Typing.set(edit self, next: Draft, after_caret: Str = "") {
  claim @draft == next

  // Only a single character that's added at the end may be taken back along with what came before.
  spec is_typed_on =
    next.line.strip_prefix(old @draft.line) is some(rest) and rest.char_count() == 1
  claim if @has_new_text() and next.line != old @draft.line and not is_typed_on {
    @earlier_line() == old @draft.line
  }

  added = next.line.strip_prefix(@draft.line) else ""
  is_keystroke = added.char_count() == 1
  if next.line.is_blank() { @returned_line = "" }
  if is_clear(next.line, @returned_line) {
    @edits.clear()
  } else if @is_in_word and is_keystroke and added != " " and not @edits.is_empty() {
    // A word is taken back as a whole.
    @edits[@edits.size - 1].after = next
  } else if next.line != @draft.line {
    @edits.push(Edit { before: @draft, after: next, after_caret })
  }

  @is_in_word = is_keystroke
  @draft = next
}

// The line as it was before the last edit.
pub fn Typing.earlier_line(self) -> Text? {
  claim (result is not none) == @has_new_text()

  @edits.last()?.before.line
}

// Takes back the last edit, and returns the text that comes before the caret. `retyped` is the
// draft that typing the earlier line would give, so a ruling that she has made since can stand.
pub fn Typing.take_back(edit self, retyped: Draft) -> Text {
  proved require @has_new_text()
  claim @draft.line == old @earlier_line() and @draft.line != old @draft.line
  claim @edits.size == old @edits.size - 1

  Edit { before, after, after_caret } = @edits.pop() else panic("new text has an edit")
  @is_in_word = false
  @draft = Draft {
    line: before.line,
    is_counted: if before.is_counted == after.is_counted {
      retyped.is_counted
    } else {
      before.is_counted
    },
    passes: if before.passes == after.passes { retyped.passes } else { before.passes },
  }

  before.line.strip_suffix(after_caret) else before.line
}
