// The open requests that the desk has to work through.
import fields
import time
import server/backend { User }
import ../share/changes { Measure }
import ../share/party { booked_text, name_for, wanted_text }
import ./access
import ./shown
import ./stages { Stage }
import ./state { State }
import ./work { Work }

pub data Waiting {
  id: Text,
  reference: Text,
  airline: Text,
  booked: Text,
  wanted: Text,
  measures: List<Measure?>,  // one for each name
  was_corrected: Bool,       // Someone in the request has been corrected before.
  stage: Stage,
  departs: time.Date,
  asked_at: Moment,
  last_work: Work?,
  worked_at: Moment,  // to sort by. It's 1970 if there's no work, since a blank would go last.
}

pub Waiting is fields.Fields

// The soonest flight comes first, and then whoever has waited longest.
export query open(user: User, db: State) -> List<Waiting> {
  claim if succeeds {
    every row in result { db.bookings.row(row.id)?.traveler_id != user.id }
  }

  claim if succeeds {
    every row in result { work.is_last_for_desk(db, row.id, row.last_work) }
  }

  access.open_bookings(db, user)
    .filter_map(((id, booking)) => {
      request = try shown.open_request(db, booking)
      last_work = work.last_for_desk(db, user, id)
      some(Waiting {
        id,
        reference: booking.reference,
        airline: db.airline_of(booking).name,
        booked: booked_text(request.names),
        wanted: wanted_text(request.names),
        measures: request.names.map(it => it.measure),
        was_corrected: booking.party.any(
          it => it.corrected is not none and name_for(request.wording.names, it.id) is not none
        ),
        stage: request.stage,
        departs: request.wording.departs,
        asked_at: request.asked_at,
        last_work,
        worked_at: last_work?.at else Moment.epoch(),
      })
    })
    .sorted_by(row => (row.departs, row.asked_at))
}
