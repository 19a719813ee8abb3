import ../share/names { named }
import ../share/party { party_of }
import ./booking_rules { may_change }
import ./records { Booking }
import ./sample_bookings { approved, asking_for, confirmed, rebooked, unconfirmed }

test "a new name has no title and hides nothing, but one that's saved can still be decided" {
  name = each("Mario\u{ad}/Larson", "Mr Mario/Larson")
  (request, party) = (asking_for(name), party_of([name]))
  expect not may_change("ann", :traveler, none, Booking { ..unconfirmed(), party })
  expect not may_change("ann", :traveler, none, Booking { ..unconfirmed(), request })
  expect not may_change("al", :agent, unconfirmed(), rebooked(confirmed(), named(name)))

  earlier = Booking { ..confirmed(), party, request }
  expect not may_change("al", :agent, Booking { ..earlier, is_confirmed: false }, earlier)
  expect may_change("al", :agent, earlier, approved(earlier))
}
