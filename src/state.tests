// The rules' tests break each one on purpose. The mutations never do, so nothing else would notice
// if a rule were weakened or removed.
//
// Most are beside their rules, and call `broken_rule`. Those here edit a table directly, which for
// bookings, events and notes only State's own module may do.
import ../share/party { party_of }
import ./booking_rules { may_change }
import ./sample_bookings { confirmation, confirmed, unconfirmed }

pub fn empty_state() -> State { State {} }

// The first rule that this edit breaks, in a State where booking "1" is `saved`, and Ann has
// that many `others`, with a request open on each, and that many `closed` ones.
pub fn broken_rule(
  user_id: Str,
  role: Role,
  saved: Booking?,
  others: Size = 0,
  closed: Size = 0,
  make_edit: fn(edit State, saved_state.Tx),
) -> Text? {
  var before = State {}, tx = saved_state.fake_tx(user_id, Moment.epoch(), role.rank())
  before.airlines.insert("tern", Airline { name: "Tern Air", limit: 2 })
  before.airlines.insert("auk", Airline { name: "Auk Airways", limit: 9 })
  if saved is some(booking) { save(edit before, booking) }
  for i in 0..others {
    before.bookings.insert("other {i}", Booking { ..unconfirmed(), reference: "OTHER{i}" })
  }

  for i in 0..closed {
    before.bookings.insert("closed {i}", Booking { ..unconfirmed(), request: none })
  }

  before.notes.insert(("1", 0), Private("1", Note {
    at: Moment.epoch(),
    by_id: "sue",
    text: "Old",
  }))

  var after = copy before
  make_edit(edit after, tx)
  saved_state.run_rules(before, after, edit tx)
  tx.broken_rule.map(broken => Text(broken.text()))
}

fn is_allowed(user_id: Str, role: Role, saved: Booking? = none, make_edit: fn(edit State)) -> Bool {
  broken_rule(user_id, role, saved, (db, _) => make_edit(edit db)) is none
}

fn save(edit db: State, booking: Booking) {
  db.record(saved_state.fake_tx("", Moment.epoch()), "1", booking, :referred)
}

pub const false_event = "an event says just what happened to its booking"

test "only staff can set someone else's name" {
  expect is_allowed("ann", :traveler, db => db.names.put("ann", "Ann"))
  expect not is_allowed("bo", :traveler, db => db.names.put("ann", "Ann"))
  expect is_allowed("al", :agent, db => db.names.put("ann", "Ann"))
}

test "only supervisors set limits, and airlines stay" {
  lenient = Airline { name: "Tern Air", limit: 9 }
  expect is_allowed("sue", :supervisor, db => db.airlines.put("tern", lenient))
  expect not is_allowed("al", :agent, db => db.airlines.put("tern", lenient))
  expect not is_allowed("sue", :supervisor, db => db.airlines.remove("tern"))
}

test "a booking stays, and keeps its reference" {
  broken = broken_rule(each("ann", "sue"), :admin, confirmed(), (db, _) => db.bookings.remove("1"))
  expect broken
    == "a booking keeps its traveler and its reference, and a passenger their id and first entry"

  expect not may_change("sue", :admin, confirmed(), Booking { ..confirmed(), reference: "XYZ789" })
  restated = Booking { ..confirmed(), party: party_of(["Mario/Larson"]) }
  expect not may_change("ann", :traveler, confirmed(), restated)
}

test "each change adds to a history that's never edited" {
  expect not is_allowed("al", :agent, unconfirmed(), db => db.bookings.put("1", confirmed()))
  broken = broken_rule("sue", :admin, confirmed(), (db, _) => db.events.remove(("1", 0)))
  expect broken == "each change adds to a history that's never edited"
}

fn may_log_confirmation(numbers: [Int], by_id: Str = "al", at: Moment = Moment.epoch()) -> Bool {
  event = Event { at, by_id, action: :confirmed(confirmation("Maria/Larsen")) }
  is_allowed("al", :agent, unconfirmed(), db => {
    db.bookings.put("1", confirmed())
    for number in numbers { db.events.insert(("1", number), event) }
  })
}

test "a change adds one event, with who made it and when" {
  expect may_log_confirmation([1])
  expect not may_log_confirmation([1], by_id: "sue")
  expect not may_log_confirmation([1], at: Moment.epoch() + 1h)
  expect not may_log_confirmation([-1]) and not may_log_confirmation([1, 2])
}

fn note_by(by_id: Str, owner: Str = "1", at: Moment = Moment.epoch()) -> Private<Note> {
  Private(owner, Note { at, by_id, text: "Hm." })
}

test "notes are only added, by a supervisor or in a handover" {
  (user_id, role, number, is_fine) = each(
    ("sue", Role.supervisor, 1, true),
    ("sue", Role.supervisor, 0, false),
    ("ann", Role.supervisor, 1, false),
    ("al", Role.agent, 1, false),
  )

  expect is_fine
    == is_allowed(user_id, role, confirmed(), db => db.notes.put(("1", number), note_by(user_id)))
  expect not is_allowed("sue", :admin, confirmed(), db => db.notes.remove(("1", 0)))

  handed_over_earlier = Booking { ..confirmed(), is_referred: true }
  expect not is_allowed(
    "al",
    :agent,
    handed_over_earlier,
    db => db.notes.put(("1", 1), note_by("al")),
  )
}

fn may_hand_over(numbers: [Int], note: Private<Note>) -> Bool {
  broken = broken_rule("al", :agent, confirmed(), (db, tx) => {
    db.record(tx, "1", Booking { ..confirmed(), is_referred: true }, :referred)
    for number in numbers { db.notes.insert(("1", number), note) }
  })

  broken is none
}

test "a handover adds one note, which its booking owns, with who wrote it and when" {
  expect may_hand_over([1], note_by("al"))
  expect not may_hand_over([1, 2], note_by("al")) and not may_hand_over([-1], note_by("al"))
  expect not may_hand_over([1], note_by("sue"))
  expect not may_hand_over([1], note_by("al", owner: "2"))
  expect not may_hand_over([1], note_by("al", at: Moment.epoch() - 1h))
}
