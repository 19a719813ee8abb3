// The store's rule that a reference is held once. `State.rules` proves that every change keeps it.
import ./records { Booking }
import ./state { State }

// Of the bookings that share a reference, only one can be confirmed or have an open request. A
// corrected booking stays confirmed, so nobody starts its count again under a second one.
pub spec fn are_held_once(db: State) -> Bool {
  every id: Text {
    every other_id: Text { not both_hold(db, id, other_id) }
  }
}

spec fn both_hold(db: State, id: Str, other_id: Str) -> Bool {
  id != other_id
    and db.bookings.row(id) is some(booking)
    and db.bookings.row(other_id) is some(other)
    and booking.reference == other.reference
    and is_in_use(booking)
    and is_in_use(other)
}

// This doesn't call `holds_reference`, or a slip there would change the rule along with the index.
spec fn is_in_use(booking: Booking) -> Bool {
  booking.is_confirmed
    or (any passenger in booking.party { passenger.corrected is not none })
    or booking.request is not none
}
