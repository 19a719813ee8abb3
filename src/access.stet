// Who may see and do what. Queries and mutations ask these functions, and don't test the user
// themselves.
import calls
import server/backend { User }
import ./roles { Role }

pub fn is_supervisor(user: User) -> Bool { user.role >= Role.supervisor.rank() }

pub fn check_supervisor(user: User) {
  if not is_supervisor(user) { fail calls.forbidden("Only a supervisor can do that.") }
}
