// The desk's notes on a booking. They're in a table of their own, and `add` changes nothing else,
// so a traveler can't even tell that it was called. A handover adds a note too.
part handover

import calls
import server/backend { Tx, User }
import ./access
import ./account
import ./records { Booking, NoteText }
import ./state { State }

pub data ShownNote { at: Moment, by: Text, text: Text }

// Oldest first.
export query list(user: User, db: State, id: Text) -> List<ShownNote> {
  access.notes(db, user, id)
    .map(note => ShownNote { at: note.at, by: account.name_of(db, note.by_id), text: note.text })
}

export mutation add(user: User, edit db: State, edit tx: Tx, id: Text, text: NoteText) {
  claim db.differs_only_in_notes(old db) and identical(tx, old tx)

  access.check_supervisor(user)
  _ = access.desk_booking(db, user, id)
  db.add_note(tx, id, text)
}
