// The dialog in which a manager adds apartments, a block at a time or by their numbers.
import calls
import widgets/dialog
import widgets/tabs
import widgets/toasts
import ../../share/labels { BlockName, Doors, Floors, Label }
import ../../src/apartments
import ./layout { Field }
import ./wording

table Way   | title: Str {
  block     | "A whole block"
  by_number | "By number"
}

pub view AddApartments(on.close) {
  var way = Way.block

  fn add(wanted: List<Label>) {
    added = await Server.apartments.add(wanted)
    toasts.show("Added {wording.apartments(added)}.", kind: :success)
    await on.close()
  }

  <dialog.Dialog aria-label="New apartments" on.close={on.close()}>
    <div class="stack">
      <h2>"New apartments"</h2>
      <tabs.Tabs
        id="ways"
        aria-label="How to add them"
        items={Way.all}
        selected={@way}
        on.select={@way = value}
      >
        view label(choice) { {choice.title} }
      </tabs.Tabs>
      <tabs.Panel id="ways">
        match @way {
          :block => <BlockForm on.add={await add(value)} on.cancel={on.close()}/>
          :by_number => <NumbersForm on.add={await add(value)} on.cancel={on.close()}/>
        }
      </tabs.Panel>
    </div>
  </dialog.Dialog>
}

view BlockForm(on.add: List<Label>, on.cancel) {
  var block = ""
  var floors: Floors? = none
  var doors: Doors? = none
  live wanted = labels_of(@block.trim(), @floors, @doors) else []

  <form on.submit={await on.add(@wanted)}>
    <Field label="Block's letter, if there are several" maxlength="6" value={edit @block}/>
    <Field label="Floors" inputmode="numeric" required value={edit @floors}/>
    <Field label="Apartments on each floor" inputmode="numeric" required value={edit @doors}/>
    <p class="muted" role="status">
      if @wanted.first() is some(first) and @wanted.last() is some(last) {
        "They'll be numbered from {first} to {last}."
      } else {
        "Name the block in letters or digits. It can have up to 60 floors of 20 apartments."
      }
    </p>
    <footer>
      <button type="button" on.click={on.cancel()}>"Cancel"</button>
      <button class="primary" disabled={@wanted.is_empty()}>
        "Add {wording.apartments(@wanted.size)}"
      </button>
    </footer>
  </form>
}

fn labels_of(block: Str, floors: Floors?, doors: Doors?) -> List<Label>? {
  labels.of_block(try BlockName.of(Text(block)), try floors, try doors)
}

view NumbersForm(on.add: List<Label>, on.cancel) {
  <form on.submit={await on.add(read_numbers(form))}>
    <Field label="Apartment numbers" name="numbers" placeholder="11, 12, COB-1" required/>
    <footer>
      <button type="button" on.click={on.cancel()}>"Cancel"</button>
      <button class="primary">"Add"</button>
    </footer>
  </form>
}

fn read_numbers(numbers: Text) -> List<Label> {
  advice = "Use up to 12 letters, digits and hyphens for each, with commas between them."
  labels.parse_list(numbers) else fail calls.invalid(advice, field: "numbers")
}
