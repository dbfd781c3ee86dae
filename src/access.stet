// Who may see and do what. Queries and mutations get their rows from these functions, and don't
// test the user themselves. What's for managers alone takes `Staff` in place of `User`.

import calls
import server/backend { User }
import ./roles
import ./state { Home, State }

pub fn is_manager(user: User) -> Bool { roles.with_rank(user.role) is :manager }

// Everyone in the office sees every home.
pub fn home(db: State, id: Str) -> Home {
  db.homes.get(id) else fail calls.not_found("There's no such home.")
}
