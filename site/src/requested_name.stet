// One of a request's names, with its letters, its label and its count.
import ../../share/party { Requested }
import ../../src/shown { ShownBooking }
import ./comparison { Comparison, Verdict }
import ./passengers

pub view RequestedName(booking: ShownBooking, name: Requested) {
  if not passengers.is_alone(booking.party, [name.passenger]) {
    <h3 class="whose">{passengers.change(booking.party, name)}</h3>
  }
  <Comparison
    booked={name.booked}
    wanted={name.wanted}
    is_by_letter={name.measure?.resembles is not none}
  />
  if name.measure is some(measure) {
    <Verdict
      booked={name.booked}
      wanted={name.wanted}
      measure={measure}
      airline={booking.airline}
      party={booking.party}
    />
  }
}
