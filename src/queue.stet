// The open requests that the desk has to work through.
import fields
import time
import server/backend { User }
import ../share/changes { Measure }
import ./access
import ./shown
import ./stages { Stage }
import ./state { State }

pub data Waiting {
  id: Text,
  reference: Text,
  airline: Text,
  booked: Text,
  wanted: Text,
  measure: Measure?,
  was_corrected: Bool,
  stage: Stage,
  departs: time.Date,
  asked_at: Moment,
}

pub Waiting is fields.Fields

// The soonest flight comes first, and then whoever has waited longest.
export query open(user: User, db: State) -> List<Waiting> {
  claim if succeeds {
    every row in result { db.bookings.row(row.id)?.traveler_id != user.id }
  }

  access.open_bookings(db, user)
    .filter_map(((id, booking)) => {
      request = try shown.open_request(db, booking)
      some(Waiting {
        id,
        reference: booking.reference,
        airline: db.airline_of(booking).name,
        booked: booking.booked_name().full(),
        wanted: request.wording.name.full(),
        measure: request.measure,
        was_corrected: booking.corrected is not none,
        stage: request.stage,
        departs: request.wording.departs,
        asked_at: request.asked_at,
      })
    })
    .sorted_by(row => (row.departs, row.asked_at))
}
