// The dialogs in which a manager invites someone, or assigns them to an apartment.
import calls
import text_search
import widgets/combobox { Option, SearchableSelect }
import widgets/dialog
import widgets/toasts
import ../../src/apartments
import ../../src/homes { Placement }
import ../../src/people { Person }
import ./layout { Field }

pub fn placement_of(person: Person) -> Placement {
  Placement { user_id: person.id, apartment: person.apartment }
}

pub view InviteDialog(on.close) {
  <dialog.Dialog aria-label="Invite a resident" on.close={on.close()}>
    <form
      on.submit={
        await Server.people.invite(form)
        toasts.show("The invitation is on its way.", kind: :success)
        await on.close()
      }
    >
      <h2>"Invite a resident"</h2>
      <Field label="Their name" name="name" required autocomplete="off"/>
      <Field label="Their email" name="email" type="email" required autocomplete="off"/>
      <ApartmentField is_required={false}/>
      <footer>
        <button type="button" on.click={on.close()}>"Cancel"</button>
        <button class="primary">"Invite"</button>
      </footer>
    </form>
  </dialog.Dialog>
}

pub view AssignDialog(person: Person, on.close) {
  live decision = calls.deciding_on(placement_of(person))

  <dialog.Dialog aria-label="Assign to an apartment" on.close={on.close()}>
    <form
      on.submit={
        await Server.homes.assign(@decision.seen, form)
        await on.close()
      }
    >
      <h2>"Where does {person.name} live?"</h2>
      if person.apartment is some(label) {
        <p class="muted">"They're in {label} now. Its entries and chances will stay with it."</p>
      } else if person.claimed_home is some(claimed) {
        <p class="muted">"They say that they live in {claimed}."</p>
      }
      <ApartmentField is_required={true}/>
      <footer>
        <button type="button" on.click={on.close()}>"Cancel"</button>
        <button class="primary">"Assign"</button>
      </footer>
    </form>
  </dialog.Dialog>
}

view ApartmentField(is_required: Bool) {
  var search = ""
  live listed = Server.apartments.list()
  live options = @listed.map(all => {
    matching = all.filter(it => text_search.contains(it.label, @search))
    matching.map(it => Option { value: it.label, label: it.label })
  })

  <div>
    <label>
      "Their apartment"
      <SearchableSelect
        name="apartment"
        options={@options}
        mode={:auto_highlight}
        no_options="No apartment matches. Add it under Apartments."
        required={is_required}
        on.search={@search = value}
      />
    </label>
  </div>
}
