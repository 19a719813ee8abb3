import time
import server/saved_state
import ../share/changes { Label, Measure }
import ../share/names { named }
import ../share/party { Named, Requested }
import ./records { Closing, Request }
import ./state { Airline, empty_state }

test "a closed request keeps the label that it was saved with, and an open one is judged afresh" {
  // An earlier release gave each of these labels.
  (booked, wanted, label, edits, edits_now) = each(
    (named("Tim James/Smith"), named("Bob James/Smith"), Label.spelling, 3, 3),
    (named("A.J./Smith"), named("B.J./Smith"), Label.spelling, 1, 1),
    (named("John/Smith"), named("John R.R./Smith"), Label.middle_name, 0, 5),
  )

  wording = Wording {
    names: [Named { passenger: 0, name: wanted }],
    departs: time.date(Moment.epoch()),
  }

  booking = Booking {
    traveler_id: "ann",
    reference: "ABC123",
    airline_id: "tern",
    party: [Passenger { id: 0, stated: booked, booked }],
    is_confirmed: true,
    request: Request { wording, asked_at: Moment.epoch() },
  }

  measure = Measure { label, edits, limit: 3 }
  name = Requested { passenger: 0, booked, wanted, measure }
  closing = Closing { outcome: :withdrawn, names: [name], approved: [], reply: "" }
  var db = empty_state()
  db.airlines.insert("tern", Airline { name: "Tern Air", limit: 3 })
  db.record(saved_state.fake_tx("ann", Moment.epoch()), "1", booking, :closed(closing))

  shown = show(db, "1", booking)
  expect shown.history.map(entry => entry.action) == [:closed(closing)]
  expect shown.request?.names
    == [Requested { ..name, measure: Measure { label: :larger, edits: edits_now, limit: 3 } }]
  expect shown.request?.stage == :for_supervisor
}
