// The line on which the clerk types.
import ./desk

pub view Line() {
  <form on.submit={desk.book()}>
    <input
      id="line"
      aria-label="Case, interval and length"
      aria-describedby="prompt"
      aria-invalid={desk.was_refused}
      placeholder="case  interval  length"
      autofocus
      autocomplete="off"
      autocapitalize="none"
      spellcheck="false"
      value={desk.draft.line}
      on.input={desk.type_line(value)}
    />
    <button class="primary">"Book"<kbd aria-hidden="true">"Enter"</kbd></button>
  </form>
}
