// Handing a booking to the supervisors, which changes the booking and its history, and adds a note
// that says why. The page calls it as `notes.refer`, so it's a part of that module.
part of notes

export mutation refer(user: User, edit db: State, edit tx: Tx, id: Text, text: NoteText) {
  booking = access.desk_booking(db, user, id)
  _ = booking.still_open()
  if booking.is_referred {
    fail calls.invalid("This has already been handed to a supervisor.")
  }

  db.record(tx, id, Booking { ..booking, is_referred: true }, :referred)
  db.add_note(tx, id, text)
}
