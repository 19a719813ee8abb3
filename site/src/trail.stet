// How far a booking's name has moved, one correction after another.
import ../../share/changes { Measure }
import ../../share/names { Name }
import ../../share/party { Passenger, Requested }
import ../../src/shown { ShownBooking }
import ./closings
import ./comparison { Tally }
import ./passengers

pub view Trail(booking: ShownBooking) {
  if booking.party.all(it => it.corrected is none) { return }

  <div class="card stack">
    <h2>"How far the name has moved"</h2>
    for passenger in booking.party if passenger.corrected is not none {
      if booking.party.size > 1 { <h3>{passengers.title(booking.party, passenger.id)}</h3> }
      <Stops booking={booking} passenger={passenger}/>
    }
  </div>
}

view Stops(booking: ShownBooking, passenger: Passenger) {
  live corrections = closings.all(booking)
    .filter(closing => closing.approved.has(passenger.id))
    .flat_map(closing => closing.names.filter(it => it.passenger == passenger.id))

  <ul class="list trail">
    <Stop name={passenger.booked} caption="First booked" measure={none}/>
    for i, correction in @corrections key i {
      <Stop name={correction.wanted} caption="Correction {i + 1}" measure={correction.measure}/>
    }
    if booking.request is some(request) {
      for name in request.names if name.passenger == passenger.id {
        <Stop name={name.wanted} caption="Requested now" measure={name.measure}/>
      }
    }
  </ul>
}

view Stop(name: Name, caption: Str, measure: Measure?) {
  <li>
    <div><strong>{name.full()}</strong><small>{caption}</small></div>
    if measure is some(measured) { <Tally measure={measured}/> }
  </li>
}

// Shows if a name would have passed as simple, had it been measured from the last correction.
pub view DriftWarning(party: [Passenger], name: Requested) {
  current = party.first_where(it => it.id == name.passenger)?.corrected else return
  measure = name.measure else return
  is_larger_by_itself = not measure.is_simple() and measure.resembles is none

  if is_larger_by_itself and changes.measure(current, name.wanted, measure.limit).is_simple() {
    <p class="alert danger drift">
      "The corrections add up. This looks simple beside the current name, {current.full()}, but it's {measure.edits.with_noun("edit", "edits")} from {name.booked.full()}, who was first booked."
    </p>
  }
}
