// Every apartment in the condominium.
import icons { Icon }
import locale
import extra/data_table { DataTable }
import ../../src/account
import ../../src/apartments
import ./add_apartments { AddApartments }
import ./door { Door }
import ./layout { Shell }
import ./tickets { Stubs }

const columns = [
  data_table.column("label", "Apartment"),
  data_table.column("residents", "Residents", sortable: false),
  data_table.column("wins", "Wins", numeric: true, searchable: false),
  data_table.column("losses", "Losses", numeric: true, searchable: false),
  data_table.column("chances", "Chances", numeric: true, searchable: false),
]

view ApartmentsScreen() at "/apartments" in Shell {
  live me = await Server.account.me()
  live listed = await Server.apartments.list()
  live table = data_table.table(@listed, apartment => apartment.label, columns)
  var is_adding = false

  <title>"Apartments"</title>
  <header>
    <hgroup>
      <h1>"Apartments"</h1>
      <p>"Each has one chance, and another for every draw that it has lost."</p>
    </hgroup>
    if @me.is_manager {
      <button class="primary" on.click={@is_adding = true}>
        <Icon name={icons.plus}/>
        "Add apartments"
      </button>
    }
  </header>
  <DataTable table={@table} label="Apartments" empty="No apartments yet">
    view cell(apartment, field) {
      match field {
        "label" => <Door label={apartment.label} own={@me.apartment}/>
        "residents" => "{locale.list(apartment.residents)}"
        "chances" => <span><Stubs chances={apartment.chances}/> " {apartment.chances}"</span>
        else => "{@table.cell_text(apartment, field)}"
      }
    }
  </DataTable>
  if @is_adding { <AddApartments on.close={@is_adding = false}/> }
}
