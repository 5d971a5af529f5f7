// Every draw that has been made or has lapsed, latest first.
import fields
import locale
import time { Date }
import extra/data_table { DataTable }
import ../../src/account
import ../../src/draws { Summary }
import ./door { Door }
import ./layout { Shell }
import ./wording

data Line {
  holiday: Text,
  date: Date,
  holder: Text?,
  is_taken: Bool,
  entrants: Int,
  place: Int?,
  has_lapsed: Bool,
}

Line is fields.Fields

const columns = [
  data_table.column("holiday", "Holiday", filter: true),
  data_table.column("date", "Date"),
  data_table.column("holder", "Went to"),
  data_table.column("entrants", "Entrants", numeric: true),
  data_table.column("place", "Your place", numeric: true),
]

fn line_of(draw: Summary) -> Line {
  Line {
    holiday: draw.holiday.title,
    date: draw.date,
    holder: draw.holder,
    is_taken: draw.is_taken,
    entrants: draw.entrant_count,
    place: draw.own?.place,
    has_lapsed: draw.stage is :lapsed,
  }
}

view ResultsScreen() at "/results" in Shell {
  live me = await Server.account.me()
  live all_draws = await Server.draws.list()
  live lines = @all_draws.filter(draw => draw.stage is not :open).reversed().map(line_of)
  live table = data_table.table(@lines, line => "{line.date}", columns)

  <title>"Results"</title>
  <header>
    <hgroup>
      <h1>"Results"</h1>
      <p>"Every draw is kept for good, with its weights and its steps."</p>
    </hgroup>
  </header>
  <DataTable table={@table} label="Results" empty="No draw has been made yet">
    view cell(line, field) {
      match field {
        "holiday" => <a href="/draws/{line.date}">{line.holiday}</a>
        "date" => "{locale.date(line.date)}"
        "holder" => if line.holder is some(label) {
          <Door label={label} own={@me.apartment}/>
          if line.is_taken { <span class="muted">" took it"</span> }
        } else {
          <span class="muted">
            if line.has_lapsed { "Never drawn" } else { "Nobody" }
          </span>
        }
        "place" => "{line.place.map(wording.ordinal) else "–"}"
        else => "{line.entrants}"
      }
    }
  </DataTable>
}
