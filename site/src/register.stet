// Every case in the diary, with those that are shortest of time first.
import fields
import time
import extra/data_table { DataTable }
import ./calendar { date_of }
import ./cases { Case, CaseNumber }
import ./desk
import ./wording

pub data Row {
  number: CaseNumber,
  name: Text,
  charge: Text,
  lawyers: Text,
  // This is the day of its next hearing, or else of the one that was vacated, or of its trial.
  date: time.Date?,
  standing: Text,
  override: Text,
  days_left: Int,
}

pub Row is fields.Fields

fn row_for(number: CaseNumber, case: Case) -> Row {
  latest = if case.awaits_date() { case.vacated() } else { case.hearings().last() }
  Row {
    number,
    name: "{case.surname}, {case.first_name}",
    charge: case.charge,
    lawyers: "{case.prosecutor.title}, {case.defender.title}",
    date: latest.map(hearing => date_of(hearing.span.day)),
    standing: if case.is_on_trial(desk.diary.today) {
      "On trial"
    } else if case.has_reached_trial(desk.diary.today) {
      "Reached trial"
    } else if case.vacated() is not none {
      "Vacated"
    } else {
      case.next?.purpose.label else "Needs a date"
    },
    override: case.latest_override() else "",
    days_left: case.days_left(desk.diary.today),
  }
}

pub view Register(on.pick: CaseNumber) {
  live rows = desk.diary.cases.map((number, case) => row_for(number, case))
  live columns = [
    data_table.column("name", "Defendant"),
    data_table.column("number", "Case"),
    data_table.column("charge", "Charge"),
    data_table.column("lawyers", "Lawyers"),
    data_table.column("date", "Hearing", cell_class: "wrap", also_shows: ["standing", "override"]),
    data_table.column("days_left", "Allowance"),
  ]
  live table = data_table.table(@rows, row => "{row.number}", @columns, default_sort: "days_left")

  <DataTable table={@table} label="Cases">
    view cell(row, field) {
      match field {
        "name" => <button class="link" on.click={on.pick(row.number)}>{row.name}</button>
        "date" => <Standing row={row}/>
        "days_left" => "{wording.balance(row.days_left)}"
        else => "{@table.cell_text(row, field)}"
      }
    }
  </DataTable>
}

view Standing(row: Row) {
  {row.standing}
  if row.date is some(date) { ", {wording.short_date(date.day_number())}" }
  if not row.override.is_empty() { <div class="override">" Override: {row.override}"</div> }
}
