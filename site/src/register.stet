// Every case in the diary, with those that are shortest of time first.
import fields
import time
import extra/data_table { DataTable, Query }
import ./calendar { date_of }
import ./cases { Case, CaseNumber }
import ./date_search
import ./desk
import ./wording

pub data Row {
  number: CaseNumber,
  name: Text,
  charge: Text,
  lawyers: Text,
  // The last two columns draw these words, and the search reads them.
  hearing: Text,
  override: Text,
  balance: Text,
  // Those columns sort by these. The day is that of its next hearing, or else of the one that was
  // vacated, or of its trial.
  date: time.Date?,
  days_left: Int,
}

pub Row is fields.Fields

fn row_for(number: CaseNumber, case: Case) -> Row {
  latest = if case.awaits_date() { case.vacated() } else { case.hearings().last() }
  standing = if case.is_on_trial(desk.diary.today) {
    "On trial"
  } else if case.has_reached_trial(desk.diary.today) {
    "Reached trial"
  } else if case.vacated() is not none {
    "Vacated"
  } else {
    case.next?.purpose.label else "Needs a date"
  }

  days_left = case.days_left(desk.diary.today)
  Row {
    number,
    name: "{case.surname}, {case.first_name}",
    charge: case.charge,
    lawyers: "{case.prosecutor.title}, {case.defender.title}",
    hearing: if latest is some(hearing) {
      "{standing}, {wording.short_date(hearing.span.day)}"
    } else {
      standing
    },
    override: if case.latest_override() is some(reason) { "Override: {reason}" } else { "" },
    balance: wording.balance(days_left),
    date: latest.map(hearing => date_of(hearing.span.day)),
    days_left,
  }
}

pub view Register(on.pick: CaseNumber) {
  var query = Query {}
  live all_rows = desk.diary.cases.map((number, case) => row_for(number, case))

  // The table looks for each word by itself, which would take the 8 of "Mar 8" from anywhere.
  live rows = if date_search.read(@query.search) is some(date) {
    @all_rows.filter(
      row => date_search.is_in(row.hearing, date) or date_search.is_in(row.override, date)
    )
  } else {
    @all_rows
  }

  live columns = [
    data_table.column("name", "Defendant"),
    data_table.column("number", "Case"),
    data_table.column("charge", "Charge"),
    data_table.column("lawyers", "Lawyers"),
    data_table.column("date", "Hearing", cell_class: "wrap", searchable: false, also_shows: [
      "hearing", "override",
    ]),
    data_table.column("days_left", "Allowance", searchable: false, also_shows: ["balance"]),
  ]
  live table = data_table.table(
    @rows,
    row => "{row.number}",
    @columns,
    @query,
    default_sort: "days_left",
    on.query: @query = value,
  )

  <DataTable table={@table} label="Cases">
    view cell(row, field) {
      match field {
        "name" => <button class="link" on.click={on.pick(row.number)}>{row.name}</button>
        "date" => <Standing row={row}/>
        "days_left" => "{row.balance}"
        else => "{@table.cell_text(row, field)}"
      }
    }
  </DataTable>
}

view Standing(row: Row) {
  {row.hearing}
  if not row.override.is_empty() { <div class="override">" {row.override}"</div> }
}
