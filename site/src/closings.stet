// How a booking's earlier requests ended.
import ../../src/records { Closing, Outcome }
import ../../src/shown { ShownBooking }

// Oldest first.
pub fn all(booking: ShownBooking) -> List<Closing> {
  booking.history.filter_map(entry => if entry.action is :closed(closing) {
    some(copy closing)
  } else {
    none
  })
}

pub fn last(booking: ShownBooking) -> Closing? { all(booking).last() }

// A request may be partly approved, but one passenger's name never is.
pub fn outcome_for(closing: Closing, passenger: Int) -> Outcome {
  if closing.outcome is :withdrawn { return :withdrawn }
  if closing.approved.has(passenger) { :approved } else { :declined }
}
