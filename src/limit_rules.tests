import ./booking_rules { may_change }
import ./records { Booking }
import ./sample_bookings { approved, asking_for, confirmed, unconfirmed }

test "no change takes a booking past 100 wordings, and one that's past them can still be closed" {
  revision = each(99, 100, 101, 30_000)
  open = Booking { ..confirmed(), revision }
  idle = Booking { ..open, request: none }
  worded = Booking { ..open, request: asking_for("Marie/Larsen"), revision: revision + 1 }
  for from in [copy open, copy idle] {
    expect may_change("ann", :traveler, from, worded) == (revision < 100)
  }

  expect may_change("ann", :traveler, open, idle)
  expect may_change("al", :agent, open, approved(open))
}

test "no change takes an account past 50 open requests, and one that's past them keeps its own" {
  others = each(49, 50, 51, 200)
  idle = Booking { ..confirmed(), request: none }
  worded = Booking { ..confirmed(), request: asking_for("Marie/Larsen"), revision: 2 }
  expect may_change("ann", :traveler, none, unconfirmed(), others: others) == (others < 50)
  expect may_change("ann", :traveler, idle, worded, others: others) == (others < 50)

  expect may_change("ann", :traveler, confirmed(), worded, others: others)
  expect may_change("ann", :traveler, confirmed(), idle, others: others)
  expect may_change("al", :agent, confirmed(), approved(confirmed()), others: others)
}

test "no change takes an account past 200 bookings, and one that's past them keeps its own" {
  closed = each(199, 200, 3_000)
  expect may_change("ann", :traveler, none, unconfirmed(), closed: closed) == (closed < 200)

  idle = Booking { ..confirmed(), request: none }
  expect may_change("ann", :traveler, idle, Booking { ..confirmed(), revision: 2 }, closed: closed)
  expect may_change("al", :agent, confirmed(), approved(confirmed()), closed: closed)
}
