// Ends a request, whether it's approved, declined or withdrawn.
import calls { Seen }
import server/backend { Tx }
import ./basis { Basis }
import ./decision_mail
import ./records { Booking, Closing, Message, Outcome, Request }
import ./stages
import ./state { State }

pub fn still_open(booking: Booking) -> Request {
  booking.request else fail calls.invalid("This request has already been decided or withdrawn.")
}

// A decision has to come with what the decider's screen showed.
pub fn close(
  edit db: State,
  edit tx: Tx,
  id: Str,
  booking: Booking,
  outcome: Outcome,
  reply: Message,
  seen: Seen<Basis>? = none,
) {
  proved require outcome is :withdrawn or basis.was_seen(db, id, seen)

  wanted = still_open(booking).wording.name
  measure = stages.measure_of(db, booking)
  closed = match outcome {
    :approved => Booking { ..booking, request: none, corrected: wanted, is_referred: false }
    :declined | :withdrawn => Booking { ..booking, request: none }
  }

  closing = Closing { outcome, booked: booking.booked_name(), wanted, measure, reply }
  db.record(tx, id, closed, :closed(closing), seen: seen)
  if outcome is not :withdrawn {
    decision_mail.add(edit tx, id, booking, is_approved: outcome is :approved)
  }
}
