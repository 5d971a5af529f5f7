// Every apartment in the condominium.
import icons { Icon }
import locale
import extra/data_table { DataTable }
import ../../src/account
import ../../src/apartments
import ./add_apartments { AddApartments }
import ./door { Door }
import ./layout { Shell }

const columns = [
  data_table.column("label", "Apartment"),
  data_table.column("residents", "Residents", sortable: false),
]

view ApartmentsScreen() at "/apartments" in Shell {
  live me = await Server.account.me()
  live listed = await Server.apartments.list()
  live table = data_table.table(@listed, apartment => apartment.label, columns)
  var is_adding = false

  <title>"Apartments"</title>
  <header>
    <h1>"Apartments"</h1>
    if @me.is_manager {
      <button class="primary" on.click={@is_adding = true}>
        <Icon name={icons.plus}/>
        "Add apartments"
      </button>
    }
  </header>
  <DataTable table={@table} label="Apartments" empty="No apartments yet">
    view cell(apartment, field) {
      match field {
        "label" => <Door label={apartment.label} own={@me.apartment}/>
        else => "{locale.list(apartment.residents)}"
      }
    }
  </DataTable>
  if @is_adding { <AddApartments on.close={@is_adding = false}/> }
}
