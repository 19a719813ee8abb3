// The desk's notes on a booking. They're in a table of their own, and writing one changes nothing
// else, so a traveler can't even tell that there are any.
import calls
import server/backend { Tx, User }
import ./access
import ./account
import ./records { Booking, NoteText }
import ./state { State }

pub data ShownNote { at: Moment, by: Text, text: Text }

// Oldest first.
export query list(user: User, db: State, id: Text) -> List<ShownNote> {
  access.notes(db, user, id)
    .map(note => ShownNote { at: note.at, by: account.name_of(db, note.by_id), text: note.text })
}

export mutation add(user: User, edit db: State, edit tx: Tx, id: Text, text: NoteText) {
  claim db.differs_only_in_notes(old db) and identical(tx, old tx)

  access.check_supervisor(user)
  _ = access.desk_booking(db, user, id)
  db.add_note(tx, id, text)
}

// Hands a booking to the supervisors, with a note that says why.
export mutation refer(user: User, edit db: State, edit tx: Tx, id: Text, text: NoteText) {
  booking = access.desk_booking(db, user, id)
  _ = booking.still_open()
  if booking.is_referred {
    fail calls.invalid("This has already been handed to a supervisor.")
  }

  db.record(tx, id, Booking { ..booking, is_referred: true }, :referred)
  db.add_note(tx, id, text)
}
