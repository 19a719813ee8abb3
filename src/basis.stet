// What a decision rests on. The page sends back the one that it showed.
import calls { Seen }
import ../share/party { Named }
import ./records { Booking }
import ./state { State }

pub data Basis {
  id: Text,
  revision: Int,
  party: List<Named>,  // the names first booked
  party_revision: Int,
  is_confirmed: Bool,
  airline_id: Text,
  limit: Int,
  is_referred: Bool,  // handed over
}

pub fn of(db: State, id: Str, booking: Booking) -> Basis {
  Booking { revision, party_revision, is_confirmed, airline_id, is_referred, .. } = booking
  party = booking.party.map(it => it.as_booked())
  Basis {
    id,
    revision,
    party,
    party_revision,
    is_confirmed,
    airline_id,
    limit: db.airline_of(booking).limit,
    is_referred,
  }
}

// Whether it's still true of the booking. With the rules about its two revisions, that covers
// the wording too, and a party that was changed and changed back.
pub spec fn Basis.is_current(self, db: State) -> Bool {
  db.bookings.row(@id) is some(booking)
    and booking.revision == @revision
    and booking.party.map(it => it.as_booked()) == @party
    and booking.party_revision == @party_revision
    and booking.is_confirmed == @is_confirmed
    and booking.airline_id == @airline_id
    and db.airlines.row(@airline_id) is some(airline)
    and airline.limit == @limit
    and booking.is_referred == @is_referred
}

pub spec fn was_seen(db: State, id: Str, seen: Seen<Basis>?) -> Bool {
  seen is some(sent) and sent.value.id == id and sent.value.is_current(db)
}
