// Every apartment's wishes in a season.
import fields
import extra/data_table
import ../../src/draws { Season }
import ./door { Door }

data Line { apartment: Text, wishes: Text }

Line is fields.Fields

const columns = [
  data_table.column("apartment", "Apartment"),
  data_table.column("wishes", "Wishes, with its favorite first"),
]

pub view AllWishes(season: Season, own: Text?) {
  live titles = Map.of(season.dates, it => (it.summary.date, Text(it.summary.holiday.title)))
  live lines = season.wishes.map(ranking => Line {
    apartment: ranking.apartment,
    wishes: ranking.dates.map(date => copy @titles[date]).join(", then "),
  })

  live table = data_table.table(@lines, line => line.apartment, columns)

  if @lines.is_empty() {
    <p class="empty">"No apartment has a wish."</p>
  } else {
    <data_table.Table table={@table} label="Wishes" class="all-wishes" cards={false}>
      view cell(line, field) {
        if field == "apartment" {
          <Door label={line.apartment} own={own}/>
        } else {
          <span>{line.wishes}</span>
        }
      }
    </data_table.Table>
    if @table.page_count > 1 { <data_table.Footer table={@table}/> }
  }
}
