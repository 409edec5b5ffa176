// The shorthand, the keys and this court's rules.
import widgets/shortcuts
import ./keys

pub view Guide(on.start_afresh) {
  <div class="guide" tabindex="-1" autofocus>
    <section>
      <h3 class="caption">"The shorthand"</h3>
      <p>"Type a case, an interval and a length. The rest is optional."</p>
      <Crib/>
      <p>"For example: " <code>"415 6w 2h trial am ! witness abroad"</code></p>
      <p>"While the line has a !, an = is plain text. F8 changes the ruling on any line."</p>
      <p>"Typing a case that already has a date moves it."</p>
    </section>
    <section>
      <h3 class="caption">"The keys"</h3>
      <shortcuts.Sheet commands={keys.commands}/>
      <p>"To scroll the page, press Tab and then the arrows. Enter still books."</p>
    </section>
    <section>
      <h3 class="caption">"How this court counts"</h3>
      <CountingRules/>
    </section>
    <section class="absences">
      <h3 class="caption">"When a lawyer is away"</h3>
      <Absences/>
    </section>
    <section class="counsel">
      <h3 class="caption">"When a case changes counsel"</h3>
      <Counsel/>
    </section>
  </div>
  <footer>
    <p>
      "The county and its people are made up. The diary is saved in this browser, and its date moves on only when the court rises."
    </p>
    <button class="small" on.click={on.start_afresh()}>"Start a new diary"</button>
  </footer>
}

pub view Crib() {
  <dl class="crib">
    <dt>"Case"</dt><dd>"412 hartley"</dd>
    <dt>"Interval"</dt><dd>"10d 3w 2m feb12"</dd>
    <dt>"Length"</dt><dd>"15 45 1h 1h30"</dd>
    <dt>"Purpose"</dt><dd>"status plea bail motion trial"</dd>
    <dt>"Only on"</dt><dd>"am pm mon … fri"</dd>
    <dt>"Override"</dt><dd>"! the reason"</dd>
    <dt>"Lawyer"</dt><dd>"away pike 1w 2w"<br/>"free pike 9d pm"<br/>"counsel 412 quill"</dd>
  </dl>
}

view Absences() {
  <p>
    <code>"away pike mar8 mar12"</code>
    " notes an absence, and vacates his hearings within it. "
    <code>"free pike mar10 pm"</code>
    " takes those times out of his engagements, and moves no hearing. "
    "Give a surname or its first letters, and a first day. A last day may follow, and then am or pm, which divide each day at 1:00. "
    "On these lines the diary’s own date means today, which is already on the record. So a period that starts today runs from tomorrow, and one that ends today is refused. "
    "An earlier date means next year’s, and so does today’s on a booking line. "
    "If the last day is before the first, the refusal gives both, with their years. "
    "Neither line takes a ruling on the delay, and each is one step of undo."
  </p>
}

view Counsel() {
  <p>
    <code>"counsel 412 quill"</code>
    " gives the case to her, in place of its lawyer on that side. "
    "Adeyemi, Brandt, Castillo and Dunmore prosecute, and the other six defend. "
    "The case keeps its date and its days, so the new lawyer has to be free for its next hearing. "
    "A case that has reached trial can’t change counsel. "
    "The line takes no ruling on the delay, and is one step of undo."
  </p>
}

view CountingRules() {
  <ol>
    <li>"A case has an allowance of 90, 120 or 180 days in which to reach trial."</li>
    <li>
      "A delay runs from tomorrow through the day of the hearing, weekends and holidays included."
    </li>
    <li>
      "It counts unless the judge excludes it, as when the defense asks for time. An excluded delay costs nothing."
    </li>
    <li>
      "A date that leaves no days is still in time. One that leaves the case over needs the judge’s reason, even if it was over already."
    </li>
    <li>"Moving a date gives back the days that haven’t yet passed."</li>
    <li>
      "So does vacating one, and its override goes with it. The case joins today’s call, where Space fills in its line, and the court can’t rise until it has a date."
    </li>
    <li>
      "A trial can be put off on its own day, and the count goes on from where it stood. If the court rises without giving it a date, the case has reached trial, and the count stops for good."
    </li>
  </ol>
}
