// A booking as the page gets it. Its traveler and the desk are sent the same, so nothing that's
// only for staff belongs here.
import ../share/changes { Measure }
import ../share/names { Name }
import ./account
import ./records { Action, Booking, Wording }
import ./stages { Stage }
import ./state { State }

pub data OpenRequest { wording: Wording, asked_at: Moment, stage: Stage, measure: Measure? }
pub data Entry { key number: Int, at: Moment, by: Text, action: Action }

pub data ShownBooking {
  key id: Text,
  reference: Text,
  airline_id: Text,
  airline: Text,
  limit: Int,
  booked: Name,
  is_confirmed: Bool,
  corrected: Name?,
  request: OpenRequest?,
  revision: Int,
  history: List<Entry>,  // oldest first
}

pub fn show(db: State, id: Str, booking: Booking) -> ShownBooking {
  airline = db.airline_of(booking)
  ShownBooking {
    id,
    reference: booking.reference,
    airline_id: booking.airline_id,
    airline: airline.name,
    limit: airline.limit,
    booked: booking.booked_name(),
    is_confirmed: booking.original is not none,
    corrected: booking.corrected,
    request: open_request(db, booking),
    revision: booking.revision,
    history: history(db, id),
  }
}

pub fn open_request(db: State, booking: Booking) -> OpenRequest? {
  request = try booking.request
  OpenRequest {
    wording: request.wording,
    asked_at: request.asked_at,
    stage: stages.stage_of(db, booking),
    measure: stages.measure_of(db, booking),
  }
}

fn history(db: State, id: Str) -> List<Entry> {
  db.events.all().under(id).map(row => {
    event = row.value()
    Entry {
      number: row.key().1,
      at: event.at,
      by: account.name_of(db, event.by_id),
      action: event.action,
    }
  })
}
