// These save a change that's allowed, under an event that may be false.
import ../share/changes { Measure }
import ../share/names { named }
import ../share/party { Named, Requested, party_of }
import ./records { AirlineChange, Closing }
import ./roles { Role }
import ./sample_bookings {
  approved, asking_for, closing_of, confirmation, confirmed, drifting, refused, unconfirmed,
  with_tom,
}
import ./state { broken_rule, false_event }

data Step { user_id: Text, role: Role, from: Booking, to: Booking, action: Action }

fn Step.broken_rule(self) -> Text? {
  broken_rule(@user_id, @role, @from, (db, tx) => db.record(tx, "1", @to, @action))
}

// One of each kind of change, truly told.
fn true_steps() -> List<Step> {
  (open, request) = (confirmed(), asking_for("Marie/Larsen"))
  (idle, renewed) = (Booking { ..open, request: none }, Booking { ..open, request, revision: 2 })
  [
    by_ann(idle, renewed, :asked(request.wording)),
    by_ann(open, renewed, :reworded(request.wording)),
    by_ann(open, idle, :closed(closing_of(open, :withdrawn))),
    by_sue(unconfirmed(), open, :confirmed(confirmation("Maria/Larsen"))),
    by_sue(unconfirmed(), Booking { ..open, airline_id: "auk" }, moving("Maria/Larsen")),
    by_sue(open, unconfirmed(), :unconfirmed),
    by_sue(open, Booking { ..open, is_referred: true }, :referred),
    by_sue(open, refused(open), :closed(closing_of(open, :declined))),
    by_sue(open, approved(open), :closed(closing_of(open, :approved))),
  ]
}

fn moving(name: Str, from: Str = "Tern Air", to: Str = "Auk Airways") -> Action {
  :confirmed_with_airline(confirmation(name), AirlineChange { from, to })
}

fn by_ann(from: Booking, to: Booking, action: Action) -> Step {
  Step { user_id: "ann", role: :traveler, from, to, action }
}

fn by_sue(from: Booking, to: Booking, action: Action) -> Step {
  Step { user_id: "sue", role: :supervisor, from, to, action }
}

test "each change passes with its own event, and with no other's" {
  steps = true_steps()
  for i, step in steps {
    for j, other in steps {
      broken = Step { ..step, action: other.action }.broken_rule()
      expect if i == j { broken is none } else { broken == false_event }
    }
  }
}

test "an event has the wording, the name or the airlines that were saved" {
  for step in true_steps() {
    action: Action = match step.action {
      :asked(_) => :asked(asking_for("Mary/Larsen").wording)
      :reworded(_) => :reworded(asking_for("Mary/Larsen").wording)
      :confirmed(_) => :confirmed(confirmation("Mary/Larsen"))
      :confirmed_with_airline(_, _) => each(
        moving("Mary/Larsen"),
        moving("Maria/Larsen", from: "Auk Airways"),
        moving("Maria/Larsen", to: "Tern Air"),
      )
      else => continue
    }

    expect Step { ..step, action }.broken_rule() == false_event
  }
}

test "an event can't hide a second change, or tell of one that wasn't made" {
  for step in true_steps() {
    expect Step { ..step, to: step.from }.broken_rule() == false_event
    expect Step { ..step, from: step.to }.broken_rule() == false_event
    if step.user_id == "sue" and step.action is not :referred {
      also_handed_over = Booking { ..step.to, is_referred: true }
      expect Step { ..step, to: also_handed_over }.broken_rule() == false_event
    }
  }

  jumped = Request { ..asking_for("Marie/Larsen"), asked_at: Moment.epoch() - 1h }
  ahead_in_the_queue = Booking { ..confirmed(), request: jumped, revision: 2 }
  expect by_ann(confirmed(), ahead_in_the_queue, :reworded(jumped.wording)).broken_rule()
    == false_event
}

test "a confirmation says who was added and who was removed" {
  (maria, tom) =
    (confirmation("Maria/Larsen"), [Named { passenger: 9, name: named("Tom/Larsen") }].list())
  without_tom = Booking { ..confirmed(), next_id: 10, party_revision: 2 }
  (from, to, told) = each(
    (unconfirmed(), with_tom(confirmed()), Confirmation { party: maria.party + tom, added: tom }),
    (with_tom(unconfirmed()), without_tom, Confirmation { ..maria, removed: tom }),
  )

  expect by_sue(from, to, :confirmed(told)).broken_rule() is none
  expect by_sue(from, to, :confirmed(Confirmation { party: told.party })).broken_rule()
    == false_event
}

fn declining(from: Booking, closing: Closing) -> Text? {
  by_sue(from, refused(from), :closed(closing)).broken_rule()
}

fn naming(name: Requested) -> Closing {
  Closing { outcome: :declined, names: [name], approved: [], reply: "No." }
}

const false_grounds = "a closing has the names and the measure that it rested on"

test "a closing has the names, the label, the count and the limit that it rested on" {
  measure = Measure { label: :larger, edits: 4, limit: 2 }
  (booked, wanted) = (named("Maria/Larsen"), named("Marco/Carson"))
  name = Requested { passenger: 0, booked, wanted, measure }
  expect declining(drifting(), naming(name)) is none
  expect false_grounds == declining(
    drifting(),
    naming(
      each(
        Requested { ..name, passenger: 1 },
        Requested { ..name, booked: named("Mario/Larson") },  // the last correction
        Requested { ..name, wanted: named("Marco/Larsen") },
        Requested { ..name, measure: none },
        Requested { ..name, measure: Measure { ..measure, label: :spelling } },
        Requested { ..name, measure: Measure { ..measure, edits: 2 } },
        Requested { ..name, measure: Measure { ..measure, limit: 9 } },
      )
    ),
  )
}

test "an unconfirmed booking is closed under the name that was stated, with no measure" {
  closing = closing_of(unconfirmed(), :declined)
  expect declining(unconfirmed(), closing) is none
  expect declining(unconfirmed(), closing_of(confirmed(), :declined)) == false_grounds
  name = closing.names[0]
  expect declining(unconfirmed(), naming(Requested { ..name, booked: name.wanted }))
    == false_grounds
}

test "a name that's declined has a reason" {
  silent = Closing { ..closing_of(confirmed(), :declined), reply: each("", " ") }
  expect declining(confirmed(), silent) == "a name that's declined has a reason"
}

test "a partial approval says whose names it approved, has a reason and leaves a handover" {
  from = Booking {
    ..confirmed(),
    party: party_of(["Luca/Rosi", "Anna/Rosi", "Sofia/Rosi"]),
    request: asking_for("Luca/Rossi, Anna/Rossi"),
    is_referred: true,
  }

  to = Booking {
    ..refused(from),
    party: party_of(["Luca/Rosi>Luca/Rossi", "Anna/Rosi", "Sofia/Rosi"]),
  }

  closing = Closing { ..closing_of(from, :partly_approved), approved: [0] }
  expect by_sue(from, to, :closed(closing)).broken_rule() is none
  expect by_sue(from, Booking { ..to, is_referred: false }, :closed(closing)).broken_rule()
    == "only a supervisor's approval of every name ends a handover"
  expect by_sue(from, to, :closed(Closing { ..closing, reply: "" })).broken_rule()
    == "a name that's declined has a reason"

  untrue = each(
    Closing { ..closing, outcome: :approved },
    Closing { ..closing, outcome: :declined },
    Closing { ..closing, approved: [1] },
    Closing { ..closing, approved: [0, 1] },
    Closing { ..closing, approved: [0, 2] },
  )

  expect by_sue(from, to, :closed(untrue)).broken_rule() == false_event
}
