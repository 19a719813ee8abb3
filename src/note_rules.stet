// The store's rules for the desk's notes.
import server/private_rows { Private }
import server/saved_state { Tx }
import server/store
import ./records { Note }
import ./roles { Role }
import ./state { State }

type Notes = store.Table<(Text, Int), Private<Note>>

// The table of notes is private to State, so `State.rules` has to hand it over.
pub fn keep(before: State, after: State, old_notes: Notes, notes: Notes, edit tx: Tx) {
  may_note = notes.all_changes(old_notes, (key, old_note, _) => {
    booking = after.bookings.get(key.0) else return false
    is_handover = booking.is_referred and before.bookings.get(key.0)?.is_referred == false
    old_note is none
      and booking.traveler_id != tx.user_id
      and (tx.role >= Role.supervisor.rank() or is_handover)
  })

  kept_notes = tx.keeps_rule("notes are only added, by a supervisor or in a handover", may_note)
  proved require kept_notes

  is_own_note = notes.all_changes(old_notes, ((id, number), _, new_note) => {
    stored = new_note else return false
    note = stored.read(private_rows.read_as(id)) else return false  // It has another owner.
    number == old_notes.count_under(id) and note.by_id == tx.user_id and note.at == tx.now
  })

  kept_authors = tx.keeps_rule(
    "a change adds one note to a booking, which owns it, with who wrote it and when",
    is_own_note,
  )
  proved require kept_authors
}
