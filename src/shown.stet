// A booking as the page gets it. Its traveler and the desk are sent the same, so nothing that's
// only for staff belongs here.
import ../share/changes { Measure }
import ../share/names { Name }
import ./account
import ./records { Action, Booking, Wording }
import ./stages { Stage }
import ./state { State }

pub data OpenRequest { wording: Wording, asked_at: Moment, stage: Stage, measure: Measure? }
pub data Entry { key number: Int, at: Moment, by: Text, action: Action }

pub data ShownBooking {
  key id: Text,
  reference: Text,
  airline_id: Text,
  airline: Text,
  limit: Int,
  booked: Name,
  is_confirmed: Bool,
  corrected: Name?,
  request: OpenRequest?,
  revision: Int,
  history: List<Entry>,  // oldest first
}

pub fn show(db: State, id: Str, booking: Booking) -> ShownBooking {
  claim result.id == id and result.is_about(db, booking)

  airline = db.airline_of(booking)
  ShownBooking {
    id,
    reference: booking.reference,
    airline_id: booking.airline_id,
    airline: airline.name,
    limit: airline.limit,
    booked: booking.booked_name(),
    is_confirmed: booking.original is not none,
    corrected: booking.corrected,
    request: open_request(db, booking),
    revision: booking.revision,
    history: history(db, id),
  }
}

// All of it comes from this booking, its airline and its own events. A new field won't compile
// until it's listed here.
pub spec fn ShownBooking.is_about(self, db: State, booking: Booking) -> Bool {
  ShownBooking {
    id,
    reference,
    airline_id,
    airline,
    limit,
    booked,
    is_confirmed,
    corrected,
    request,
    revision,
    history: entries,
  } = self

  reference == booking.reference
    and airline_id == booking.airline_id
    and db.airlines.row(airline_id) is some(saved)
    and airline == saved.name
    and limit == saved.limit
    and booked == (booking.original else booking.stated)
    and is_confirmed == (booking.original is not none)
    and corrected == booking.corrected
    and (if request is some(open) {
      open.is_about(booking, limit)
    } else {
      booking.request is none
    })
    and revision == booking.revision
    and (every entry in entries { entry.is_about(db, id) })
}

spec fn OpenRequest.is_about(self, booking: Booking, limit: Int) -> Bool {
  OpenRequest { wording, asked_at, stage, measure } = self
  booking.request is some(request)
    and wording == request.wording
    and asked_at == request.asked_at
    and measure == booking.original.map(original => changes.measure(original, wording.name, limit))
    and (stage is :for_supervisor) == (booking.is_referred or measure?.label == :larger)
    and (stage is :to_confirm) == (not booking.is_referred and booking.original is none)
}

spec fn Entry.is_about(self, db: State, id: Str) -> Bool {
  Entry { number, at, by, action } = self
  db.events.row((id, number)) is some(event)
    and at == event.at
    and by == (db.names.row(event.by_id) else "")
    and action == event.action
}

pub fn open_request(db: State, booking: Booking) -> OpenRequest? {
  request = try booking.request
  OpenRequest {
    wording: request.wording,
    asked_at: request.asked_at,
    stage: stages.stage_of(db, booking),
    measure: stages.measure_of(db, booking),
  }
}

fn history(db: State, id: Str) -> List<Entry> {
  claim every entry in result { entry.is_about(db, id) }

  db.events.all().under(id).map(row => {
    event = row.value()
    Entry {
      number: row.key().1,
      at: event.at,
      by: account.name_of(db, event.by_id),
      action: event.action,
    }
  })
}
