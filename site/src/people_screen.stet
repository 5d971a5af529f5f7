// The manager's list of accounts. For anyone else the query is refused, and they get the error
// page.
import avatar { Avatar }
import calls
import icons { Icon }
import extra/data_table { DataTable }
import widgets/dialog
import widgets/menus
import ../../src/homes
import ../../src/people { Person }
import ../../src/roles { Role }
import ./door { Door }
import ./layout { Shell }
import ./people_forms { AssignDialog, InviteDialog, placement_of }

const columns = [
  data_table.column("name", "Name", also_shows: ["email"]),
  data_table.column("apartment", "Apartment"),
  data_table.column("role", "Role"),
  data_table.actions_column("Actions"),
]

view PeopleScreen() at "/people" in Shell {
  live everyone = await Server.people.list()
  live waiting = @everyone.filter(person => person.is_waiting)
  live table = data_table.table(@everyone, person => person.id, columns, default_sort: "name")
  var is_inviting = false
  var assigning: Text? = none

  <title>"People"</title>
  <header>
    <hgroup>
      <h1>"People"</h1>
      <p>"Invite residents, or send them this site's address and assign them when they join."</p>
    </hgroup>
    <button class="primary" on.click={@is_inviting = true}>
      <Icon name={icons.user_plus}/>
      "Invite someone"
    </button>
  </header>
  if not @waiting.is_empty() {
    <div class="card stack">
      <h2>"Waiting for an apartment"</h2>
      <ul class="list waiting">
        for person in @waiting {
          <Newcomer person={person} on.assign={@assigning = person.id}/>
        }
      </ul>
    </div>
  }
  <DataTable table={@table} label="People">
    view cell(person, field) {
      match field {
        "apartment" => if person.apartment is some(label) { <Door label={label}/> }
        "role" => <Badges person={person}/>
        "actions" => <Actions person={person} on.assign={@assigning = person.id}/>
        else => <div class="who">{person.name} <small class="muted">{person.email}</small></div>
      }
    }
  </DataTable>
  if @is_inviting { <InviteDialog on.close={@is_inviting = false}/> }
  if @everyone.first_where(it => @assigning == it.id) is some(person) {
    <AssignDialog key={person.id} person={person} on.close={@assigning = none}/>
  }
}

view Newcomer(person: Person, on.assign) {
  <li>
    <Avatar name={person.name}/>
    <div>
      {person.name}
      <small>
        {person.email}
        if person.claimed_home is some(apartment) { " · says they live in {apartment}" }
      </small>
    </div>
    <button aria-label="Assign {person.name}" on.click={on.assign()}>"Assign"</button>
  </li>
}

view Badges(person: Person) {
  <span class="row">
    if person.role is :manager { <span class="badge primary">"Manager"</span> } else { "Resident" }
    if person.is_invited { <span class="badge">"Invited"</span> }
    if person.is_disabled { <span class="badge danger">"Disabled"</span> }
  </span>
}

view Actions(person: Person, on.assign) {
  live decision = calls.deciding_on(placement_of(person))
  live other_role = if person.role is :manager { Role.resident } else { Role.manager }

  <menus.Menu class="ghost icon" aria-label="Actions for {person.email}">
    view label() { <Icon name={icons.ellipsis}/> }
    if not person.is_disabled {
      <menus.MenuItem on.click={on.assign()}>"Assign to an apartment"</menus.MenuItem>
    }
    if person.apartment is not none {
      <menus.MenuItem on.click={await Server.homes.unassign(@decision.seen)}>
        "Move out"
      </menus.MenuItem>
    }
    if person.may_change {
      if person.role is :manager or not person.is_disabled {
        <menus.MenuItem on.click={await set_role(person, @other_role)}>
          "Make {@other_role.name}"
        </menus.MenuItem>
      }
      <menus.MenuItem
        on.click={await Server.people.set_disabled(person.id, not person.is_disabled)}
      >
        if person.is_disabled { "Enable" } else { "Move out and disable" }
      </menus.MenuItem>
    }
    if person.is_invited {
      <menus.MenuItem on.click={await Server.people.withdraw(person.id)}>
        "Withdraw the invitation"
      </menus.MenuItem>
    }
  </menus.Menu>
}

fn set_role(person: Person, role: Role) {
  detail = "A manager can demote or disable any other manager, including you."
  if role is :resident or await dialog.confirm("Make {person.name} a manager?", detail) {
    await Server.people.set_role(person.id, role)
  }
}
