// Every entrant's weight, and the odds that it gives.
import fields
import extra/data_table
import ../../share/lottery { Entrant }
import ../../share/odds
import ./door { Door }
import ./tickets { Stubs }
import ./wording

data Weight { apartment: Text, losses: Int, chances: Int, odds: F64, won_last_year: Bool }

Weight is fields.Fields

const columns = [
  data_table.column("apartment", "Apartment"),
  data_table.column("losses", "Losses", numeric: true),
  data_table.column("chances", "Chances", numeric: true),
  data_table.column("odds", "Odds", numeric: true),
]

pub view WeightsTable(entrants: List<Entrant>, own: Text?) {
  live weights = entrants.map(entrant => Weight {
    apartment: entrant.apartment,
    losses: entrant.losses,
    chances: entrant.chances(),
    odds: odds.of_winning(entrants, entrant.apartment),
    won_last_year: entrant.won_last_year,
  })

  live table = data_table.table(@weights, weight => weight.apartment, columns)

  <data_table.Table table={@table} label="Weights" class="weights" cards={false}>
    view cell(weight, field) {
      match field {
        "apartment" => <span class="entrant">
          <Door label={weight.apartment} own={own}/>
          if weight.won_last_year { " " <span class="badge warning">"Won last year"</span> }
        </span>
        "chances" => <span>
          <span class="wide-only"><Stubs chances={weight.chances}/></span> " {weight.chances}"
        </span>
        "odds" => if weight.odds == 0.0 { "Goes last" } else { "{wording.percent(weight.odds)}" }
        else => "{weight.losses}"
      }
    }
  </data_table.Table>
  if @table.page_count > 1 { <data_table.Footer table={@table}/> }
}
