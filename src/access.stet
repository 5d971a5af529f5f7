// Who may see and do what. Queries and mutations get their rows from these functions, and don't
// test the user themselves. What only managers may do takes `Staff`, which the server checks.
import calls
import server/backend { User }
import ../share/labels
import ./roles
import ./state { State }

// Someone who may see the condominium. Only this module can make one.
pub check Viewer { pub readonly is_manager: Bool }

pub fn viewer(user: User) -> Viewer {
  if not roles.is_manager(user.role) {
    fail calls.forbidden("The manager hasn't assigned you to an apartment yet.")
  }

  Viewer { is_manager: true }
}

// Every apartment's label, in order.
pub fn apartments(db: State, _viewer: Viewer) -> List<Text> {
  db.apartments.all().keys().sorted_by(label => labels.sort_key(label))
}
