// Ends a request, whether it's approved, declined or withdrawn.
import calls { Seen }
import server/backend { Tx }
import ../share/party { Passenger, name_for }
import ./basis { Basis }
import ./decision_mail
import ./records { Booking, Closing, Message, Outcome, Request }
import ./stages
import ./state { State }

pub fn still_open(booking: Booking) -> Request {
  booking.request else fail calls.invalid("This request has already been decided or withdrawn.")
}

// A decision has to come with what the decider's screen showed.
pub fn close(
  edit db: State,
  edit tx: Tx,
  id: Str,
  booking: Booking,
  outcome: Outcome,
  reply: Message,
  seen: Seen<Basis>? = none,
) {
  proved require outcome is :withdrawn or basis.was_seen(db, id, seen)

  asked = still_open(booking).wording.names
  closed = match outcome {
    :approved => Booking {
      ..booking,
      request: none,
      party: booking.party.map(it => Passenger {
        ..it,
        corrected: name_for(asked, it.id) else it.corrected,
      }),
      is_referred: false,
    }
    :declined | :withdrawn => Booking { ..booking, request: none }
  }

  approved: List<Int> = if outcome is :approved { asked.map(it => it.passenger) } else { [] }
  closing = Closing { outcome, names: stages.names_of(db, booking), approved, reply }
  db.record(tx, id, closed, :closed(closing), seen: seen)
  if outcome is not :withdrawn {
    decision_mail.add(edit tx, id, booking, is_approved: outcome is :approved)
  }
}
