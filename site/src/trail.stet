// How far a booking's name has moved, one correction after another.
import ../../share/changes { Measure }
import ../../share/names { Name }
import ../../src/shown { ShownBooking }
import ./comparison { Tally }
import ./ticket

pub view Trail(booking: ShownBooking) {
  live corrections = ticket.closings(booking).filter(closing => closing.outcome is :approved)

  <div class="card stack">
    <h2>"How far the name has moved"</h2>
    <ul class="list trail">
      <Stop name={booking.booked} caption="First booked" measure={none}/>
      for i, correction in @corrections key i {
        <Stop name={correction.wanted} caption="Correction {i + 1}" measure={correction.measure}/>
      }
      if booking.request is some(request) {
        <Stop name={request.wording.name} caption="Requested now" measure={request.measure}/>
      }
    </ul>
  </div>
}

view Stop(name: Name, caption: Str, measure: Measure?) {
  <li>
    <div><strong>{name.full()}</strong><small>{caption}</small></div>
    if measure is some(measured) { <Tally measure={measured}/> }
  </li>
}

// Shows if a request would have passed as simple, had it been measured from the last correction.
pub view DriftWarning(booking: ShownBooking, wanted: Name, measure: Measure) {
  current = booking.corrected else return

  if not measure.is_simple() and changes.measure(current, wanted, measure.limit).is_simple() {
    <p class="alert danger drift">
      "The corrections add up. This looks simple beside the current name, {current.full()}, but it's {measure.edits.with_noun("edit", "edits")} from {booking.booked.full()}, who was first booked."
    </p>
  }
}
