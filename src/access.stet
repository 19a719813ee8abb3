// Who may see and do what. Queries and mutations ask these functions, and don't test the user
// themselves.
import calls
import server/backend { User }
import ./records { Booking }
import ./roles { Role }
import ./state { State }

pub fn is_supervisor(user: User) -> Bool { user.role >= Role.supervisor.rank() }

pub fn check_supervisor(user: User) {
  if not is_supervisor(user) { fail calls.forbidden("Only a supervisor can do that.") }
}

pub fn own_booking(db: State, user: User, id: Str) -> Booking {
  claim succeeds == (db.bookings.get(id)?.traveler_id == user.id)

  if db.bookings.get(id) is some(booking) and booking.traveler_id == user.id { return booking }
  fail calls.not_found("We can't find that booking.")
}
