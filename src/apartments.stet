// The condominium's apartments.
import calls
import fields
import server/backend { Staff, Tx, User }
import ../share/labels { Label }
import ./access
import ./state { Apartment, State }

pub data ListedApartment { key label: Text, residents: List<Text> }

pub ListedApartment is fields.Fields

export query list(user: User, db: State) -> List<ListedApartment> {
  viewer = access.viewer(db, user)
  access.apartments(db, viewer)
    .map(label => ListedApartment { label, residents: access.resident_names(db, viewer, label) })
}

// Skips those that are there already, and returns how many were new.
export mutation add(_: Staff, edit db: State, edit tx: Tx, wanted: List<Label>) -> Int {
  size_before = db.apartments.size()
  for label in wanted {
    if not db.apartments.has(label) { db.apartments.insert(label, Apartment { added_at: tx.now }) }
  }

  if db.apartments.size() == size_before { fail calls.invalid("None of those apartments is new.") }
  db.apartments.size() - size_before
}
