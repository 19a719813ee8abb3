// Whose turn it is with an open request.
import ../share/changes { Measure }
import ./records { Booking }
import ./state { State }

pub type Stage = to_confirm | for_agent | for_supervisor

// The open request, measured from the name first booked, and never from the last correction.
// There's no measure until that name is confirmed.
pub fn measure_of(db: State, booking: Booking) -> Measure? {
  (original, request) = (try booking.original, try booking.request)
  changes.measure(original, request.wording.name, db.airline_of(booking).limit)
}

pub fn stage_of(db: State, booking: Booking) -> Stage {
  if booking.is_referred { return :for_supervisor }
  measure = measure_of(db, booking) else return :to_confirm
  if measure.is_simple() { :for_agent } else { :for_supervisor }
}
