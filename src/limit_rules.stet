// The store's rules for how much one account may ask for. An earlier build may have saved more
// than they allow, so they only stop a rise.
//
// The numbers are written again here, and not taken from bookings.stet, so that a slip in a limit
// there can't loosen its check too.
import server/saved_state { Tx }
import ./booking_rules { Change, all_bookings }
import ./state { State }

pub fn keep(before: State, after: State, edit tx: Tx) {
  kept_few_wordings = tx.keeps_rule(
    "no change takes a booking past 100 wordings",
    all_bookings(before, after, tx, limits_wordings),
  )
  proved require kept_few_wordings

  has_few_requests = all_bookings(before, after, tx, change => {
    traveler_id = change.to.traveler_id
    after.open_requests_of(traveler_id) <= max(50, before.open_requests_of(traveler_id))
  })

  kept_few_requests =
    tx.keeps_rule("no change takes an account past 50 open requests", has_few_requests)
  proved require kept_few_requests

  has_few_bookings = all_bookings(before, after, tx, change => {
    traveler_id = change.to.traveler_id
    after.bookings_of(traveler_id) <= max(200, before.bookings_of(traveler_id))
  })

  kept_few_bookings =
    tx.keeps_rule("no change takes an account past 200 bookings", has_few_bookings)
  proved require kept_few_bookings
}

// By `booking_rules.protects_wording`, a booking's revision is how many wordings it has had.
fn limits_wordings(change: Change) -> Bool { change.to.revision <= max(100, change.from.revision) }
