// One of a request's names, with its letters, its label and its count.
import ../../share/party { Requested }
import ../../src/records { Outcome }
import ../../src/shown { ShownBooking }
import ./comparison { Comparison, Verdict }
import ./passengers
import ./statuses { OutcomeStatus }

pub view RequestedName(booking: ShownBooking, name: Requested, outcome: Outcome? = none) {
  if not passengers.is_alone(booking.party, [name.passenger]) {
    <div class="row whose">
      <h3>{passengers.change(booking.party, name)}</h3>
      if outcome is some(ended) { <span class="end"><OutcomeStatus outcome={ended}/></span> }
    </div>
  }
  <Comparison
    booked={name.booked}
    wanted={name.wanted}
    is_by_letter={name.measure?.resembles is not none}
  />
  if name.measure is some(measure) {
    <Verdict
      booked={name.booked}
      wanted={name.wanted}
      measure={measure}
      airline={booking.airline}
      party={booking.party}
    />
  }
}
