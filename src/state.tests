// These tests break each rule in `State.rules` on purpose. The mutations never do, so nothing else
// would notice if a rule were weakened or removed.
import time
import ../share/names { named }
import ./records { Request, Wording }

fn asking_for(name: Str) -> Request {
  wording = Wording { name: named(name), departs: time.date(Moment.epoch()) }
  Request { wording, asked_at: Moment.epoch() }
}

// Ann's booking as it goes along. By the end, she's two edits from the last name and four from the
// first, where the limit is two.
fn unconfirmed() -> Booking {
  Booking {
    traveler_id: "ann",
    reference: "ABC123",
    airline_id: "tern",
    stated: named("Maria/Larsen"),
    request: asking_for("Mario/Larson"),
    revision: 1,
  }
}

fn confirmed() -> Booking { Booking { ..unconfirmed(), original: named("Maria/Larsen") } }

fn drifting() -> Booking {
  Booking { ..approved(confirmed()), request: asking_for("Marco/Carson"), revision: 2 }
}

fn approved(booking: Booking) -> Booking {
  Booking { ..booking, corrected: booking.request?.wording.name, request: none }
}

// Whether the rules allow this edit, to a State in which booking "1" is `saved`.
fn is_allowed(user_id: Str, role: Role, saved: Booking? = none, make_edit: fn(edit State)) -> Bool {
  var before = State {}, tx = saved_state.fake_tx(user_id, Moment.epoch(), role.rank())
  before.airlines.insert("tern", Airline { name: "Tern Air", limit: 2 })
  before.airlines.insert("auk", Airline { name: "Auk Airways", limit: 9 })
  if saved is some(booking) { save(edit before, booking) }
  before.notes.insert(("1", 0), Private("1", Note {
    at: Moment.epoch(),
    by_id: "sue",
    text: "Old",
  }))

  var after = copy before
  make_edit(edit after)
  saved_state.run_rules(before, after, edit tx)
  tx.broken_rule is none
}

fn save(edit db: State, booking: Booking) {
  db.record(saved_state.fake_tx("", Moment.epoch()), "1", booking, :referred)
}

fn may_change(user_id: Str, role: Role, from: Booking?, to: Booking) -> Bool {
  is_allowed(user_id, role, from, db => save(edit db, to))
}

test "only staff can set someone else's name" {
  expect is_allowed("ann", :traveler, db => db.names.put("ann", "Ann"))
  expect not is_allowed("bo", :traveler, db => db.names.put("ann", "Ann"))
  expect is_allowed("al", :agent, db => db.names.put("ann", "Ann"))
}

test "only supervisors set limits, and airlines stay" {
  lenient = Airline { name: "Tern Air", limit: 9 }
  expect is_allowed("sue", :supervisor, db => db.airlines.put("tern", lenient))
  expect not is_allowed("al", :agent, db => db.airlines.put("tern", lenient))
  expect not is_allowed("sue", :supervisor, db => db.airlines.remove("tern"))
}

test "a booking begins as its traveler's own, unconfirmed, and with a listed airline" {
  expect may_change("ann", :traveler, none, unconfirmed())
  expect not may_change("bo", :traveler, none, unconfirmed())
  expect not may_change("ann", :admin, none, confirmed())
  expect not may_change("ann", :traveler, none, Booking { ..unconfirmed(), airline_id: "gull" })
}

test "a booking stays, and keeps its reference" {
  expect not is_allowed(each("ann", "sue"), :admin, confirmed(), db => {
    save(edit db, confirmed())
    db.bookings.remove("1")
  })

  expect not may_change("sue", :admin, confirmed(), Booking { ..confirmed(), reference: "XYZ789" })
}

test "the desk confirms the name first booked, and a correction locks it" {
  expect may_change("al", :agent, unconfirmed(), confirmed())
  expect not may_change(each("ann", "bo"), :traveler, unconfirmed(), confirmed())
  expect may_change("sue", :supervisor, confirmed(), unconfirmed())
  expect not may_change("al", :agent, confirmed(), unconfirmed())
  expect not may_change("al", :agent, confirmed(), Booking { ..confirmed(), airline_id: "auk" })
  rebased = Booking { ..drifting(), original: drifting().corrected }
  expect not may_change("sue", :admin, drifting(), rebased)
}

test "only the traveler words a request, and each wording is a new revision" {
  reworded = Booking { ..confirmed(), request: asking_for("Marie/Larsen"), revision: 2 }
  expect may_change("ann", :traveler, confirmed(), reworded)
  expect not may_change("sue", :admin, confirmed(), reworded)
  expect not may_change("ann", :traveler, confirmed(), Booking { ..reworded, revision: 1 })
  reset = Booking { ..confirmed(), request: none, revision: 0 }
  expect not may_change("ann", :traveler, confirmed(), reset)
}

test "a name only changes as asked, once it's confirmed, and never by its own traveler" {
  expect may_change("al", :agent, confirmed(), approved(confirmed()))
  expect not may_change("ann", :admin, confirmed(), approved(confirmed()))
  expect not may_change("sue", :admin, unconfirmed(), approved(confirmed()))
  unasked = Booking { ..approved(confirmed()), corrected: named("Marie/Larsen") }
  expect not may_change("sue", :admin, confirmed(), unasked)
}

test "small corrections that add up are for a supervisor to approve or decline" {
  decided = each(approved(drifting()), Booking { ..drifting(), request: none })
  expect not may_change("al", :agent, drifting(), decided)
  expect may_change("sue", :supervisor, drifting(), decided)
}

test "a referred booking is out of an agent's hands" {
  referred = Booking { ..confirmed(), is_referred: true }
  expect may_change("al", :agent, confirmed(), referred)
  expect not may_change("al", :agent, referred, each(confirmed(), approved(referred)))
  expect not may_change("ann", :traveler, referred, confirmed())
}

test "only a supervisor's approval ends a referral" {
  referred = Booking { ..confirmed(), is_referred: true }
  expect may_change("sue", :supervisor, referred, approved(confirmed()))
  declined = Booking { ..confirmed(), request: none }
  expect not may_change("sue", :admin, referred, each(confirmed(), unconfirmed(), declined))
  expect not may_change("sue", :admin, Booking { ..declined, is_referred: true }, declined)
}

test "each change adds to a history that's never edited" {
  expect not is_allowed("al", :agent, unconfirmed(), db => db.bookings.put("1", confirmed()))
  expect not is_allowed("sue", :admin, confirmed(), db => db.events.remove(("1", 0)))
}

test "notes are only added, by a supervisor or in a handover" {
  note = Private("1", Note { at: Moment.epoch(), by_id: "sue", text: "Hm." })
  expect is_allowed("sue", :supervisor, confirmed(), db => db.notes.put(("1", 1), note))
  expect not is_allowed("sue", :supervisor, confirmed(), db => db.notes.put(("1", 0), note))
  expect not is_allowed("ann", :supervisor, confirmed(), db => db.notes.put(("1", 1), note))
  expect not is_allowed("al", :agent, confirmed(), db => db.notes.put(("1", 1), note))
}
