// These tests break each rule in `State.rules` on purpose. The mutations never do, so nothing else
// would notice if a rule were weakened or removed.
import time
import ../share/names { Name, named }
import ../share/party { Passenger, asked_of, name_for, party_of, requested }
import ./records { Closing, Confirmation, Request, Wording }

pub fn empty_state() -> State { State {} }

pub fn asking_for(names: Str) -> Request {
  wording = Wording {
    names: asked_of(names.split_text(", ").list()),
    departs: time.date(Moment.epoch()),
  }

  Request { wording, asked_at: Moment.epoch() }
}

// Ann's booking as it goes along. By the end, she's two edits from the last name and four from the
// first, where the limit is two.
pub fn unconfirmed() -> Booking {
  Booking {
    traveler_id: "ann",
    reference: "ABC123",
    airline_id: "tern",
    party: party_of(["Maria/Larsen"]),
    request: asking_for("Mario/Larson"),
    revision: 1,
  }
}

pub fn confirmed() -> Booking { Booking { ..unconfirmed(), is_confirmed: true } }

pub fn drifting() -> Booking {
  Booking { ..approved(confirmed()), request: asking_for("Marco/Carson"), revision: 2 }
}

pub fn approved(booking: Booking) -> Booking {
  asked = booking.request?.wording.names else panic("no request is open")
  party =
    booking.party.map(it => Passenger { ..it, corrected: name_for(asked, it.id) else it.corrected })
  Booking { ..booking, party, request: none }
}

// The booking, once a supervisor has declined its request.
pub fn refused(booking: Booking) -> Booking {
  Booking { ..booking, request: none, has_supervisor_refusal: true }
}

// The booking, with its first passenger's name first booked put right.
fn rebooked(booking: Booking, name: Name) -> Booking {
  var changed = booking
  changed.party[0].booked = name
  changed.party_revision += 1
  changed
}

// The first rule that this edit breaks, in a State where booking "1" is `saved`, and Ann has
// that many `others`, with a request open on each, and that many `closed` ones.
pub fn broken_rule(
  user_id: Str,
  role: Role,
  saved: Booking?,
  others: Size = 0,
  closed: Size = 0,
  make_edit: fn(edit State, saved_state.Tx),
) -> Text? {
  var before = State {}, tx = saved_state.fake_tx(user_id, Moment.epoch(), role.rank())
  before.airlines.insert("tern", Airline { name: "Tern Air", limit: 2 })
  before.airlines.insert("auk", Airline { name: "Auk Airways", limit: 9 })
  if saved is some(booking) { save(edit before, booking) }
  for i in 0..others {
    before.bookings.insert("other {i}", Booking { ..unconfirmed(), reference: "OTHER{i}" })
  }

  for i in 0..closed {
    before.bookings.insert("closed {i}", Booking { ..unconfirmed(), request: none })
  }

  before.notes.insert(("1", 0), Private("1", Note {
    at: Moment.epoch(),
    by_id: "sue",
    text: "Old",
  }))

  var after = copy before
  make_edit(edit after, tx)
  saved_state.run_rules(before, after, edit tx)
  tx.broken_rule.map(broken => Text(broken.text()))
}

fn is_allowed(user_id: Str, role: Role, saved: Booking? = none, make_edit: fn(edit State)) -> Bool {
  broken_rule(user_id, role, saved, (db, _) => make_edit(edit db)) is none
}

fn save(edit db: State, booking: Booking) {
  db.record(saved_state.fake_tx("", Moment.epoch()), "1", booking, :referred)
}

pub const false_event = "an event says just what happened to its booking"

fn may_change(
  user_id: Str,
  role: Role,
  from: Booking?,
  to: Booking,
  others: Size = 0,
  closed: Size = 0,
) -> Bool {
  action = likely_action(user_id, from, to)
  broken = broken_rule(
    user_id,
    role,
    from,
    others: others,
    closed: closed,
    (db, tx) => db.record(tx, "1", to, action),
  )

  // No event fits most bad changes, which mustn't hide that their own rule let them through.
  expect broken != false_event
  broken is none
}

fn likely_action(user_id: Str, saved: Booking?, to: Booking) -> Action {
  from = saved else Booking { ..to, request: none }
  if to.request != from.request and to.request is some(request) {
    return if from.request is none { :asked(request.wording) } else { :reworded(request.wording) }
  }

  if to.request != from.request {
    decided: Outcome = if to.party == from.party { :declined } else { :approved }
    return :closed(closing_of(from, if user_id == from.traveler_id { :withdrawn } else { decided }))
  }

  if to.is_confirmed == from.is_confirmed { return :referred }
  if not to.is_confirmed { return :unconfirmed }
  (earlier, party) = (from.party.map(it => it.as_booked()), to.party.map(it => it.as_booked()))
  :confirmed(Confirmation {
    party,
    added: party.filter(it => name_for(earlier, it.passenger) is none),
    removed: earlier.filter(it => name_for(party, it.passenger) is none),
  })
}

pub fn confirmation(name: Str) -> Confirmation { Confirmation { party: asked_of([name]) } }

pub fn closing_of(booking: Booking, outcome: Outcome) -> Closing {
  asked = booking.request?.wording.names else panic("no request is open")
  Closing {
    outcome,
    names: requested(booking.party, asked, if booking.is_confirmed { some(2) } else { none }),
    approved: if outcome is :approved { asked.map(it => it.passenger) } else { [] },
    reply: "As we said.",
  }
}

test "only staff can set someone else's name" {
  expect is_allowed("ann", :traveler, db => db.names.put("ann", "Ann"))
  expect not is_allowed("bo", :traveler, db => db.names.put("ann", "Ann"))
  expect is_allowed("al", :agent, db => db.names.put("ann", "Ann"))
}

test "only supervisors set limits, and airlines stay" {
  lenient = Airline { name: "Tern Air", limit: 9 }
  expect is_allowed("sue", :supervisor, db => db.airlines.put("tern", lenient))
  expect not is_allowed("al", :agent, db => db.airlines.put("tern", lenient))
  expect not is_allowed("sue", :supervisor, db => db.airlines.remove("tern"))
}

test "a booking begins as its traveler's own, unconfirmed, and with a listed airline" {
  expect may_change("ann", :traveler, none, unconfirmed())
  expect not may_change("bo", :traveler, none, unconfirmed())
  expect not may_change("ann", :admin, none, confirmed())
  expect not may_change("ann", :traveler, none, Booking { ..unconfirmed(), airline_id: "gull" })
}

test "a new name has no title and hides nothing, but one that's saved can still be decided" {
  name = each("Mario\u{ad}/Larson", "Mr Mario/Larson")
  (request, party) = (asking_for(name), party_of([name]))
  expect not may_change("ann", :traveler, none, Booking { ..unconfirmed(), party })
  expect not may_change("ann", :traveler, none, Booking { ..unconfirmed(), request })
  expect not may_change("al", :agent, unconfirmed(), rebooked(confirmed(), named(name)))

  earlier = Booking { ..confirmed(), party, request }
  expect not may_change("al", :agent, Booking { ..earlier, is_confirmed: false }, earlier)
  expect may_change("al", :agent, earlier, approved(earlier))
}

test "a booking stays, and keeps its reference" {
  broken = broken_rule(each("ann", "sue"), :admin, confirmed(), (db, _) => db.bookings.remove("1"))
  expect broken
    == "a booking keeps its traveler and its reference, and a passenger their id and first entry"

  expect not may_change("sue", :admin, confirmed(), Booking { ..confirmed(), reference: "XYZ789" })
  restated = Booking { ..confirmed(), party: party_of(["Mario/Larson"]) }
  expect not may_change("ann", :traveler, confirmed(), restated)
}

test "the desk confirms the name first booked, and a correction locks it" {
  expect may_change("al", :agent, unconfirmed(), confirmed())
  expect not may_change(each("ann", "bo"), :traveler, unconfirmed(), confirmed())
  expect may_change("sue", :supervisor, confirmed(), unconfirmed())
  expect not may_change("al", :agent, confirmed(), unconfirmed())
  expect not may_change("al", :agent, confirmed(), Booking { ..confirmed(), airline_id: "auk" })
  rebased = rebooked(drifting(), named("Mario/Larson"))
  expect not may_change("sue", :admin, drifting(), rebased)
}

// The booking, with Tom added under that id.
pub fn with_tom(booking: Booking, id: Int = 9) -> Booking {
  tom = Passenger { ..party_of(["Tom/Larsen"])[0], id }
  Booking {
    ..booking,
    party: booking.party + [tom],
    next_id: max(booking.next_id, id + 1),
    party_revision: booking.party_revision + 1,
  }
}

test "only the desk adds or removes a passenger, and nobody does after a correction" {
  expect may_change("al", :agent, unconfirmed(), with_tom(confirmed()))
  expect not may_change("ann", :admin, unconfirmed(), with_tom(unconfirmed()))
  expect not may_change("al", :agent, confirmed(), with_tom(confirmed()))
  expect not may_change("sue", :admin, drifting(), with_tom(drifting()))

  without_tom = Booking { ..confirmed(), next_id: 10, party_revision: 2 }
  expect may_change("al", :agent, with_tom(unconfirmed()), without_tom)
  locked = Booking { ..drifting(), next_id: 10, party_revision: 2 }
  expect not may_change("sue", :admin, with_tom(drifting()), locked)
}

test "no id is used twice, and each change to a party is a new revision of it" {
  expect not may_change("al", :agent, unconfirmed(), with_tom(confirmed(), id: 1))
  expect not may_change("al", :agent, with_tom(unconfirmed()), Booking {
    ..confirmed(),
    party_revision: 2,
  })

  changed = each(with_tom(confirmed()), rebooked(confirmed(), named("Marie/Larsen")))
  expect may_change("al", :agent, unconfirmed(), changed)
  expect not may_change("al", :agent, unconfirmed(), Booking { ..changed, party_revision: 0 })
}

test "only the traveler words a request, and each wording is a new revision" {
  reworded = Booking { ..confirmed(), request: asking_for("Marie/Larsen"), revision: 2 }
  expect may_change("ann", :traveler, confirmed(), reworded)
  expect not may_change("sue", :admin, confirmed(), reworded)
  expect not may_change("ann", :traveler, confirmed(), Booking { ..reworded, revision: each(1, 3) })
  reset = Booking { ..confirmed(), request: none, revision: 0 }
  expect not may_change("ann", :traveler, confirmed(), reset)
}

test "no change takes a booking past 100 wordings, and one that's past them can still be closed" {
  revision = each(99, 100, 101, 30_000)
  open = Booking { ..confirmed(), revision }
  idle = Booking { ..open, request: none }
  worded = Booking { ..open, request: asking_for("Marie/Larsen"), revision: revision + 1 }
  for from in [copy open, copy idle] {
    expect may_change("ann", :traveler, from, worded) == (revision < 100)
  }

  expect may_change("ann", :traveler, open, idle)
  expect may_change("al", :agent, open, approved(open))
}

test "no change takes an account past 50 open requests, and one that's past them keeps its own" {
  others = each(49, 50, 51, 200)
  idle = Booking { ..confirmed(), request: none }
  worded = Booking { ..confirmed(), request: asking_for("Marie/Larsen"), revision: 2 }
  expect may_change("ann", :traveler, none, unconfirmed(), others: others) == (others < 50)
  expect may_change("ann", :traveler, idle, worded, others: others) == (others < 50)

  expect may_change("ann", :traveler, confirmed(), worded, others: others)
  expect may_change("ann", :traveler, confirmed(), idle, others: others)
  expect may_change("al", :agent, confirmed(), approved(confirmed()), others: others)
}

test "no change takes an account past 200 bookings, and one that's past them keeps its own" {
  closed = each(199, 200, 3_000)
  expect may_change("ann", :traveler, none, unconfirmed(), closed: closed) == (closed < 200)

  idle = Booking { ..confirmed(), request: none }
  expect may_change("ann", :traveler, idle, Booking { ..confirmed(), revision: 2 }, closed: closed)
  expect may_change("al", :agent, confirmed(), approved(confirmed()), closed: closed)
}

test "a name only changes as asked, once it's confirmed, and never by its own traveler" {
  expect may_change("al", :agent, confirmed(), approved(confirmed()))
  expect not may_change("ann", :admin, confirmed(), approved(confirmed()))
  expect not may_change("sue", :admin, unconfirmed(), approved(confirmed()))
  unasked = Booking { ..approved(confirmed()), party: party_of(["Maria/Larsen>Marie/Larsen"]) }
  expect not may_change("sue", :admin, confirmed(), unasked)
  left_open = Booking { ..approved(confirmed()), request: confirmed().request }
  expect not may_change("sue", :admin, confirmed(), left_open)
}

test "small corrections that add up are for a supervisor to approve or decline" {
  decided = each(approved(drifting()), refused(drifting()))
  expect not may_change("al", :agent, drifting(), decided)
  expect may_change("sue", :supervisor, drifting(), decided)
}

test "only a supervisor gives a passenger a name that another had, has or gets" {
  (other, asked) = each(
    ("Mária/LARSON", "Maria/Larson"),
    ("Mary/Larsen>Maria/Larson", "Maria/Larson"),
    ("Maria/Larson>Mary/Larsen", "Maria/Larson"),
    ("Maria/Larsan", "Maria/Larson, Maria/Larson"),
    ("Maria/Ek Larsen", "Maria Ek/Larsen"),
    ("Larsen-Ek/Maria", "Maria Ek./Larsen"),
  )

  from = Booking {
    ..confirmed(),
    party: party_of(["Maria/Larsen", other]),
    request: asking_for(asked),
  }

  expect not may_change("al", :agent, from, approved(from))
  expect may_change("sue", :supervisor, from, approved(from))

  // The rule that goes by labels is tested first, so this tries the other by itself.
  change = booking_rules.Change {
    from,
    to: approved(from),
    user_id: "al",
    rank: 1,
    limit: 2,
    airline_names: (none, none),
  }

  expect not booking_rules.keeps_names_apart(change)
}

test "an agent decides a request only if every name in it is simple" {
  (asked, is_simple) = each(("Maria/Larson, Tom/Larson", true), ("Maria/Larson, Bo/Ek", false))
  party = party_of(["Maria/Larsen", "Tom/Larsen"])
  from = Booking { ..confirmed(), party, request: asking_for(asked) }
  expect may_change("al", :agent, from, each(approved(from), Booking { ..from, request: none }))
    == is_simple
}

test "a booking that's handed over is out of an agent's hands" {
  handed_over = Booking { ..confirmed(), is_referred: true }
  expect may_change("al", :agent, confirmed(), handed_over)
  expect not may_change("bo", :traveler, confirmed(), handed_over)
  expect not may_change("ann", :admin, confirmed(), handed_over)
  expect not may_change("al", :agent, handed_over, each(confirmed(), approved(handed_over)))
  expect not may_change("ann", :traveler, handed_over, confirmed())
}

test "only a supervisor's approval ends a handover" {
  handed_over = Booking { ..confirmed(), is_referred: true }
  expect may_change("sue", :supervisor, handed_over, approved(confirmed()))
  declined = Booking { ..confirmed(), request: none }
  expect not may_change("sue", :admin, handed_over, each(confirmed(), unconfirmed(), declined))
  expect not may_change("sue", :admin, Booking { ..declined, is_referred: true }, declined)
}

test "a supervisor's refusal marks a booking, and nothing else does" {
  (marked, unmarked) = (refused(confirmed()), Booking { ..confirmed(), request: none })
  expect may_change("sue", each(Role.supervisor, :admin), confirmed(), marked)
  expect not may_change("sue", :supervisor, confirmed(), unmarked)
  expect not may_change("al", :agent, confirmed(), marked)
  expect not may_change("ann", :admin, confirmed(), marked)
  expect not may_change("sue", :supervisor, confirmed(), refused(approved(confirmed())))
}

test "a marked booking is out of an agent's hands, and stays marked" {
  marked = Booking { ..confirmed(), has_supervisor_refusal: true }
  expect not may_change("al", :agent, marked, each(approved(marked), refused(marked)))
  expect may_change("sue", :supervisor, marked, approved(marked))
  expect not may_change("sue", :admin, marked, approved(confirmed()))
  expect not may_change("ann", :traveler, marked, Booking { ..confirmed(), request: none })
}

test "each change adds to a history that's never edited" {
  expect not is_allowed("al", :agent, unconfirmed(), db => db.bookings.put("1", confirmed()))
  broken = broken_rule("sue", :admin, confirmed(), (db, _) => db.events.remove(("1", 0)))
  expect broken == "each change adds to a history that's never edited"
}

fn may_log_confirmation(numbers: [Int], by_id: Str = "al", at: Moment = Moment.epoch()) -> Bool {
  event = Event { at, by_id, action: :confirmed(confirmation("Maria/Larsen")) }
  is_allowed("al", :agent, unconfirmed(), db => {
    db.bookings.put("1", confirmed())
    for number in numbers { db.events.insert(("1", number), event) }
  })
}

test "a change adds one event, with who made it and when" {
  expect may_log_confirmation([1])
  expect not may_log_confirmation([1], by_id: "sue")
  expect not may_log_confirmation([1], at: Moment.epoch() + 1h)
  expect not may_log_confirmation([-1]) and not may_log_confirmation([1, 2])
}

fn note_by(by_id: Str, owner: Str = "1", at: Moment = Moment.epoch()) -> Private<Note> {
  Private(owner, Note { at, by_id, text: "Hm." })
}

test "notes are only added, by a supervisor or in a handover" {
  (user_id, role, number, is_fine) = each(
    ("sue", Role.supervisor, 1, true),
    ("sue", Role.supervisor, 0, false),
    ("ann", Role.supervisor, 1, false),
    ("al", Role.agent, 1, false),
  )

  expect is_fine
    == is_allowed(user_id, role, confirmed(), db => db.notes.put(("1", number), note_by(user_id)))
  expect not is_allowed("sue", :admin, confirmed(), db => db.notes.remove(("1", 0)))

  handed_over_earlier = Booking { ..confirmed(), is_referred: true }
  expect not is_allowed(
    "al",
    :agent,
    handed_over_earlier,
    db => db.notes.put(("1", 1), note_by("al")),
  )
}

fn may_hand_over(numbers: [Int], note: Private<Note>) -> Bool {
  broken = broken_rule("al", :agent, confirmed(), (db, tx) => {
    db.record(tx, "1", Booking { ..confirmed(), is_referred: true }, :referred)
    for number in numbers { db.notes.insert(("1", number), note) }
  })

  broken is none
}

test "a handover adds one note, which its booking owns, with who wrote it and when" {
  expect may_hand_over([1], note_by("al"))
  expect not may_hand_over([1, 2], note_by("al")) and not may_hand_over([-1], note_by("al"))
  expect not may_hand_over([1], note_by("sue"))
  expect not may_hand_over([1], note_by("al", owner: "2"))
  expect not may_hand_over([1], note_by("al", at: Moment.epoch() - 1h))
}
