// A booking as the page gets it. Its traveler and the desk are sent the same, so nothing that's
// only for staff belongs here.
import ../share/party { Passenger, Requested, has_larger, requested }
import ./account
import ./records { Action, Booking, Event, Wording }
import ./stages { Stage }
import ./state { State }
import ./work { Work }

pub data OpenRequest { wording: Wording, asked_at: Moment, stage: Stage, names: List<Requested> }
pub data Entry { key number: Int, at: Moment, by: Text, action: Action }

pub data ShownBooking {
  key id: Text,
  reference: Text,
  airline_id: Text,
  airline: Text,
  limit: Int,
  party: List<Passenger>,
  is_confirmed: Bool,
  request: OpenRequest?,
  revision: Int,
  history: List<Entry>,  // oldest first
  last_work: Work?,      // This leaves out notes, or it would show that there is one.
}

// A list of bookings asks for each in brief, with only the last closing from its history. Whole
// histories could come to hundreds of megabytes.
pub fn show(db: State, id: Str, booking: Booking, is_brief: Bool = false) -> ShownBooking {
  claim result.id == id and result.is_about(db, booking)

  airline = db.airline_of(booking)
  ShownBooking {
    id,
    reference: booking.reference,
    airline_id: booking.airline_id,
    airline: airline.name,
    limit: airline.limit,
    party: booking.party,
    is_confirmed: booking.is_confirmed,
    request: open_request(db, booking),
    revision: booking.revision,
    history: if is_brief { last_closing(db, id) } else { history(db, id) },
    last_work: work.last_in_history(db, id),
  }
}

// All of it comes from this booking, its airline and its own events. A new field won't compile
// until it's listed here.
pub spec fn ShownBooking.is_about(self, db: State, booking: Booking) -> Bool {
  ShownBooking {
    id,
    reference,
    airline_id,
    airline,
    limit,
    party,
    is_confirmed,
    request,
    revision,
    history: entries,
    last_work,
  } = self

  reference == booking.reference
    and airline_id == booking.airline_id
    and db.airlines.row(airline_id) is some(saved)
    and airline == saved.name
    and limit == saved.limit
    and party == booking.party
    and is_confirmed == booking.is_confirmed
    and (if request is some(open) {
      open.is_about(booking, limit)
    } else {
      booking.request is none
    })
    and revision == booking.revision
    and (every entry in entries { entry.is_about(db, id) })
    and work.is_last_in_history(db, id, last_work)
}

spec fn OpenRequest.is_about(self, booking: Booking, limit: Int) -> Bool {
  OpenRequest { wording, asked_at, stage, names } = self
  is_kept_from_agents = booking.is_referred or booking.has_supervisor_refusal
  booking.request is some(request)
    and wording == request.wording
    and asked_at == request.asked_at
    and names == requested(
      booking.party,
      wording.names,
      if booking.is_confirmed { some(limit) } else { none },
    )
    and (stage is :for_supervisor)
      == (is_kept_from_agents or (booking.is_confirmed and has_larger(names)))
    and (stage is :to_confirm) == (not is_kept_from_agents and not booking.is_confirmed)
}

spec fn Entry.is_about(self, db: State, id: Str) -> Bool {
  Entry { number, at, by, action } = self
  db.events.row((id, number)) is some(event)
    and at == event.at
    and by == (db.names.row(event.by_id) else "")
    and action == event.action
}

pub fn open_request(db: State, booking: Booking) -> OpenRequest? {
  request = try booking.request
  names = stages.names_of(db, booking)
  OpenRequest {
    wording: request.wording,
    asked_at: request.asked_at,
    stage: stages.stage_of(booking, names),
    names,
  }
}

fn history(db: State, id: Str) -> List<Entry> {
  claim every entry in result { entry.is_about(db, id) }

  db.events.all().under(id).map(row => entry_for(db, row.key().1, row.value()))
}

fn last_closing(db: State, id: Str) -> List<Entry> {
  claim every entry in result { entry.is_about(db, id) }

  for row in db.events.all().under(id).reversed() {
    event = row.value()
    if event.action is :closed(_) { return [entry_for(db, row.key().1, event)] }
  }

  []
}

fn entry_for(db: State, number: Int, event: Event) -> Entry {
  Entry { number, at: event.at, by: account.name_of(db, event.by_id), action: event.action }
}
