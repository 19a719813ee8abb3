// Whose turn it is with an open request.
import ../share/party { Requested, has_larger, requested }
import ./records { Booking }
import ./state { State }

pub type Stage = to_confirm | for_agent | for_supervisor

// The open request's names, each measured from its passenger's name first booked, and never from
// the last correction. There are no measures until the party is confirmed.
pub fn names_of(db: State, booking: Booking) -> List<Requested> {
  request = booking.request else return []
  limit: Int? = if booking.is_confirmed { db.airline_of(booking).limit } else { none }
  requested(booking.party, request.wording.names, limit)
}

// `names` are from `names_of`.
pub fn stage_of(booking: Booking, names: [Requested]) -> Stage {
  if booking.is_with_supervisors() { return :for_supervisor }
  if not booking.is_confirmed { return :to_confirm }
  if has_larger(names) { :for_supervisor } else { :for_agent }
}
