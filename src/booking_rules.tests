import ../share/names { named }
import ../share/party { party_of }
import ./records { Action, Confirmation, Outcome }
import ./sample_bookings {
  approved, asking_for, closing_of, confirmed, drifting, rebooked, refused, unconfirmed, with_tom,
}
import ./state { broken_rule, false_event }

// Whether the rules let the booking change so, under the event that fits best.
pub fn may_change(
  user_id: Str,
  role: Role,
  from: Booking?,
  to: Booking,
  others: Size = 0,
  closed: Size = 0,
) -> Bool {
  action = likely_action(user_id, from, to)
  broken = broken_rule(
    user_id,
    role,
    from,
    others: others,
    closed: closed,
    (db, tx) => db.record(tx, "1", to, action),
  )

  // No event fits most bad changes, which mustn't hide that their own rule let them through.
  expect broken != false_event
  broken is none
}

fn likely_action(user_id: Str, saved: Booking?, to: Booking) -> Action {
  from = saved else Booking { ..to, request: none }
  if to.request != from.request and to.request is some(request) {
    return if from.request is none { :asked(request.wording) } else { :reworded(request.wording) }
  }

  if to.request != from.request {
    decided: Outcome = if to.party == from.party { :declined } else { :approved }
    return :closed(closing_of(from, if user_id == from.traveler_id { :withdrawn } else { decided }))
  }

  if to.is_confirmed == from.is_confirmed { return :referred }
  if not to.is_confirmed { return :unconfirmed }
  (earlier, party) = (from.party.map(it => it.as_booked()), to.party.map(it => it.as_booked()))
  :confirmed(Confirmation {
    party,
    added: party.filter(it => name_for(earlier, it.passenger) is none),
    removed: earlier.filter(it => name_for(party, it.passenger) is none),
  })
}

test "a booking begins as its traveler's own, unconfirmed, and with a listed airline" {
  expect may_change("ann", :traveler, none, unconfirmed())
  expect not may_change("bo", :traveler, none, unconfirmed())
  expect not may_change("ann", :admin, none, confirmed())
  expect not may_change("ann", :traveler, none, Booking { ..unconfirmed(), airline_id: "gull" })
}

test "the desk confirms the name first booked, and a correction locks it" {
  expect may_change("al", :agent, unconfirmed(), confirmed())
  expect not may_change(each("ann", "bo"), :traveler, unconfirmed(), confirmed())
  expect may_change("sue", :supervisor, confirmed(), unconfirmed())
  expect not may_change("al", :agent, confirmed(), unconfirmed())
  expect not may_change("al", :agent, confirmed(), Booking { ..confirmed(), airline_id: "auk" })
  rebased = rebooked(drifting(), named("Mario/Larson"))
  expect not may_change("sue", :admin, drifting(), rebased)
}

test "only the desk adds or removes a passenger, and nobody does after a correction" {
  expect may_change("al", :agent, unconfirmed(), with_tom(confirmed()))
  expect not may_change("ann", :admin, unconfirmed(), with_tom(unconfirmed()))
  expect not may_change("al", :agent, confirmed(), with_tom(confirmed()))
  expect not may_change("sue", :admin, drifting(), with_tom(drifting()))

  without_tom = Booking { ..confirmed(), next_id: 10, party_revision: 2 }
  expect may_change("al", :agent, with_tom(unconfirmed()), without_tom)
  locked = Booking { ..drifting(), next_id: 10, party_revision: 2 }
  expect not may_change("sue", :admin, with_tom(drifting()), locked)
}

test "no id is used twice, and each change to a party is a new revision of it" {
  expect not may_change("al", :agent, unconfirmed(), with_tom(confirmed(), id: 1))
  expect not may_change("al", :agent, with_tom(unconfirmed()), Booking {
    ..confirmed(),
    party_revision: 2,
  })

  changed = each(with_tom(confirmed()), rebooked(confirmed(), named("Marie/Larsen")))
  expect may_change("al", :agent, unconfirmed(), changed)
  expect not may_change("al", :agent, unconfirmed(), Booking { ..changed, party_revision: 0 })
}

test "only the traveler words a request, and each wording is a new revision" {
  reworded = Booking { ..confirmed(), request: asking_for("Marie/Larsen"), revision: 2 }
  expect may_change("ann", :traveler, confirmed(), reworded)
  expect not may_change("sue", :admin, confirmed(), reworded)
  expect not may_change("ann", :traveler, confirmed(), Booking { ..reworded, revision: each(1, 3) })
  reset = Booking { ..confirmed(), request: none, revision: 0 }
  expect not may_change("ann", :traveler, confirmed(), reset)
}

test "a name only changes as asked, once it's confirmed, and never by its own traveler" {
  expect may_change("al", :agent, confirmed(), approved(confirmed()))
  expect not may_change("ann", :admin, confirmed(), approved(confirmed()))
  expect not may_change("sue", :admin, unconfirmed(), approved(confirmed()))
  unasked = Booking { ..approved(confirmed()), party: party_of(["Maria/Larsen>Marie/Larsen"]) }
  expect not may_change("sue", :admin, confirmed(), unasked)
  left_open = Booking { ..approved(confirmed()), request: confirmed().request }
  expect not may_change("sue", :admin, confirmed(), left_open)
}

test "small corrections that add up are for a supervisor to approve or decline" {
  decided = each(approved(drifting()), refused(drifting()))
  expect not may_change("al", :agent, drifting(), decided)
  expect may_change("sue", :supervisor, drifting(), decided)
}

test "only a supervisor gives a passenger a name that another had, has or gets" {
  (other, asked) = each(
    ("Mária/LARSON", "Maria/Larson"),
    ("Mary/Larsen>Maria/Larson", "Maria/Larson"),
    ("Maria/Larson>Mary/Larsen", "Maria/Larson"),
    ("Maria/Larsan", "Maria/Larson, Maria/Larson"),
    ("Maria/Ek Larsen", "Maria Ek/Larsen"),
    ("Larsen-Ek/Maria", "Maria Ek./Larsen"),
  )

  from = Booking {
    ..confirmed(),
    party: party_of(["Maria/Larsen", other]),
    request: asking_for(asked),
  }

  expect not may_change("al", :agent, from, approved(from))
  expect may_change("sue", :supervisor, from, approved(from))

  // The rule that goes by labels is tested first, so this tries the other by itself.
  change = Change {
    from,
    to: approved(from),
    user_id: "al",
    rank: 1,
    limit: 2,
    airline_names: (none, none),
  }

  expect not keeps_names_apart(change)
}

test "an agent decides a request only if every name in it is simple" {
  (asked, is_simple) = each(("Maria/Larson, Tom/Larson", true), ("Maria/Larson, Bo/Ek", false))
  party = party_of(["Maria/Larsen", "Tom/Larsen"])
  from = Booking { ..confirmed(), party, request: asking_for(asked) }
  expect may_change("al", :agent, from, each(approved(from), Booking { ..from, request: none }))
    == is_simple
}

test "a booking that's handed over is out of an agent's hands" {
  handed_over = Booking { ..confirmed(), is_referred: true }
  expect may_change("al", :agent, confirmed(), handed_over)
  expect not may_change("bo", :traveler, confirmed(), handed_over)
  expect not may_change("ann", :admin, confirmed(), handed_over)
  expect not may_change("al", :agent, handed_over, each(confirmed(), approved(handed_over)))
  expect not may_change("ann", :traveler, handed_over, confirmed())
}

test "only a supervisor's approval ends a handover" {
  handed_over = Booking { ..confirmed(), is_referred: true }
  expect may_change("sue", :supervisor, handed_over, approved(confirmed()))
  declined = Booking { ..confirmed(), request: none }
  expect not may_change("sue", :admin, handed_over, each(confirmed(), unconfirmed(), declined))
  expect not may_change("sue", :admin, Booking { ..declined, is_referred: true }, declined)
}

test "a supervisor's refusal marks a booking, and nothing else does" {
  (marked, unmarked) = (refused(confirmed()), Booking { ..confirmed(), request: none })
  expect may_change("sue", each(Role.supervisor, :admin), confirmed(), marked)
  expect not may_change("sue", :supervisor, confirmed(), unmarked)
  expect not may_change("al", :agent, confirmed(), marked)
  expect not may_change("ann", :admin, confirmed(), marked)
  expect not may_change("sue", :supervisor, confirmed(), refused(approved(confirmed())))
}

test "a marked booking is out of an agent's hands, and stays marked" {
  marked = Booking { ..confirmed(), has_supervisor_refusal: true }
  expect not may_change("al", :agent, marked, each(approved(marked), refused(marked)))
  expect may_change("sue", :supervisor, marked, approved(marked))
  expect not may_change("sue", :admin, marked, approved(confirmed()))
  expect not may_change("ann", :traveler, marked, Booking { ..confirmed(), request: none })
}
