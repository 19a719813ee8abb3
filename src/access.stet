// Who may see and do what. Queries and mutations ask these functions, and don't test the user
// themselves.
import calls
import server/backend { Staff, Tx, User }
import server/members { Member }
import server/private_rows
import ./records { Booking, Note }
import ./roles { Role }
import ./stages
import ./state { State }

pub fn is_supervisor(user: User) -> Bool { user.role >= Role.supervisor.rank() }

pub fn check_supervisor(user: User) {
  if not is_supervisor(user) { fail calls.forbidden("Only a supervisor can do that.") }
}

pub fn own_booking(db: State, user: User, id: Str) -> Booking {
  claim succeeds == (db.bookings.get(id)?.traveler_id == user.id)

  if db.bookings.get(id) is some(booking) and booking.traveler_id == user.id { return booking }
  fail calls.not_found("We can't find that booking.")
}

fn check_staff(user: User) {
  if user.role < Role.agent.rank() { fail calls.forbidden("This is only for the desk's staff.") }
}

// A booking for the desk to work on.
pub fn desk_booking(db: State, user: User, id: Str) -> Booking {
  claim succeeds
    == (user.role >= Role.agent.rank()
      and db.bookings.get(id) is some(saved)
      and saved.traveler_id != user.id)

  check_staff(user)
  booking = db.bookings.get(id) else fail calls.not_found("We can't find that booking.")
  if booking.traveler_id == user.id {
    fail calls.forbidden("This booking is your own, so a colleague has to handle it.")
  }

  booking
}

// The bookings with an open request, and their ids, apart from the user's own.
pub fn open_bookings(db: State, user: User) -> List<(Text, Booking)> {
  claim if succeeds {
    every row in result { db.bookings.row(row.0)?.traveler_id != user.id }
  }

  check_staff(user)
  open = db.bookings.all_by(it => it.open_since).to_list()
  open.filter(((_, booking)) => booking.traveler_id != user.id)
}

// The keys of the events that closed a request, oldest first, apart from the user's own.
pub fn closing_keys(db: State, user: User) -> List<(Text, Int)> {
  check_staff(user)
  own = db.bookings.all_with_key(it => it.traveler, user.id).keys()
  db.events.all_by(it => it.closed_at).keys().filter(((id, _)) => not own.has(id))
}

// For a booking that came from `desk_booking`.
pub fn may_decide(db: State, user: User, booking: Booking) -> Bool {
  is_supervisor(user)
    or stages.stage_of(booking, stages.names_of(db, booking)) is not :for_supervisor
}

// Claims in main.stet make this the only way to show a note.
pub fn notes(db: State, user: User, id: Str) -> List<Note> {
  claim if succeeds {
    user.role >= Role.agent.rank() and db.bookings.get(id)?.traveler_id != user.id
  }

  claim if succeeds {
    every note in result {
      any number: Int { db.note(id, number) == note }
    }
  }

  claim if succeeds {
    every number: Int {
      if db.note(id, number) is some(saved) {
        any note in result { note == saved }
      }
    }
  }

  claim before private_rows.read_as(owner) { owner == id }
  claim before State.notes_on(_, booking_id) {
    booking_id == id and desk_booking(id: id) returned _
  }

  _ = desk_booking(db, user, id)
  reader = private_rows.read_as(id)
  db.notes_on(id).filter_map(stored => copy stored.read(reader))
}

// Once staff are disabled, whoever did it, their account is in the admins' hands.
pub fn is_left_to_admins(staff: Staff, member: Member) -> Bool {
  member.disabled and member.role >= Role.agent.rank() and staff.role < Role.admin.rank()
}

pub fn check_may_let_in(staff: Staff, tx: Tx, id: Str) {
  if tx.members.get(id) is some(member) and is_left_to_admins(staff, member) {
    fail calls.forbidden("Only an admin can let a disabled staff member back in.")
  }
}
