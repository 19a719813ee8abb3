// The store's rules for what a booking's history may say about a change to it. They're written
// apart from the mutations, so that one slip can't change both the record and its check.
import server/saved_state { Tx }
import ../share/party { Named, Passenger, name_for, requested }
import ./booking_rules { Change, change_to }
import ./records { Action, Booking, Closing, Confirmation, Request }
import ./roles { Role }
import ./state { State }

pub fn keep(before: State, after: State, edit tx: Tx) {
  (bookings, events) = (after.bookings, after.events)
  is_recorded = events.all_old_rows(before.events, _ => false)
    and bookings.all_changes(before.bookings, (id, _, _) => {
      events.count_under(id) > before.events.count_under(id)
    })

  kept_history = tx.keeps_rule("each change adds to a history that's never edited", is_recorded)
  proved require kept_history

  is_signed = events.all_changes(before.events, ((id, number), _, event) => {
    number == before.events.count_under(id) and event?.by_id == tx.user_id and event?.at == tx.now
  })

  kept_signature = tx.keeps_rule("a change adds one event, with who made it and when", is_signed)
  proved require kept_signature

  kept_truth = tx.keeps_rule(
    "an event says just what happened to its booking",
    all_events(before, after, tx, (change, action) => tells_the_change(change, action, tx.now)),
  )
  proved require kept_truth

  kept_grounds = tx.keeps_rule(
    "a closing has the names and the measure that it rested on",
    all_events(before, after, tx, tells_the_grounds),
  )
  proved require kept_grounds

  kept_reason = tx.keeps_rule(
    "a name that's declined has a reason",
    all_events(before, after, tx, gives_a_reason),
  )
  proved require kept_reason

  kept_refusals = tx.keeps_rule(
    "a booking is marked for good when a supervisor declines a name, and at no other time",
    all_events(before, after, tx, remembers_refusals),
  )
  proved require kept_refusals
}

// Whether each new event passes `rule`, which is also given what was done to that event's booking.
fn all_events(before: State, after: State, tx: Tx, rule: fn(Change, Action) -> Bool) -> Bool {
  after.events.all_changes(before.events, ((id, _), _, new_event) => {
    event = new_event else return false
    change_to(before, after, tx, id) is some(change) and rule(change, event.action)
  })
}

// Whether `action` is what happened to the booking, and all that happened.
pub fn tells_the_change(change: Change, action: Action, now: Moment) -> Bool {
  Change { from, to, .. } = change
  match action {
    :asked(wording) => from.request is none
      and to
        == Booking { ..from, request: Request { wording, asked_at: now }, revision: to.revision }
    :reworded(wording) => from.request is some(request)
      and wording != request.wording
      and to == Booking { ..from, request: Request { ..request, wording }, revision: to.revision }
    :confirmed(told) => tells_the_party(change, told) and to.airline_id == from.airline_id
    :confirmed_with_airline(told, airlines) => tells_the_party(change, told)
      and to.airline_id != from.airline_id
      and change.airline_names.0 == airlines.from
      and change.airline_names.1 == airlines.to
    :unconfirmed => from.is_confirmed
      and from.party.all(it => it.corrected is none)
      and to == Booking {
        ..from,
        party: from.party.map(it => Passenger { ..it, booked: it.stated }),
        party_revision: to.party_revision,
        is_confirmed: false,
      }
    :referred => not from.is_referred and to == Booking { ..from, is_referred: true }
    :closed(closing) => tells_the_outcome(change, closing)
  }
}

fn tells_the_party(change: Change, told: Confirmation) -> Bool {
  Change { from, to, .. } = change
  not from.is_confirmed
    and to == Booking {
      ..from,
      party: to.party,
      next_id: to.next_id,
      party_revision: to.party_revision,
      is_confirmed: true,
      airline_id: to.airline_id,
    }
    and to.party.all(it => it.corrected is none)
    and told.party == to.party.map(it => it.as_booked())
    and told.added == missing_from(to.party, from.party)
    and told.removed == missing_from(from.party, to.party)
}

pub fn missing_from(passengers: [Passenger], party: [Passenger]) -> List<Named> {
  passengers.filter(one => party.all(it => it.id != one.id)).map(it => it.as_booked())
}

// Only a booking's traveler withdraws a request, and only someone else decides it.
fn tells_the_outcome(change: Change, closing: Closing) -> Bool {
  Change { from, to, .. } = change
  Closing { outcome, approved, .. } = closing
  asked = from.request?.wording.names else return false
  if (outcome is :withdrawn) != (change.user_id == from.traveler_id) { return false }

  // `remembers_refusals` has the rule for that field.
  closed = Booking { ..from, request: none, has_supervisor_refusal: to.has_supervisor_refusal }
  if outcome is :declined | :withdrawn { return approved.is_empty() and to == closed }

  party = from.party.map(it => if approved.has(it.id) {
    Passenger { ..it, corrected: name_for(asked, it.id) }
  } else {
    copy it
  })

  is_whole = asked.all(it => approved.has(it.passenger))
  from.is_confirmed
    and not approved.is_empty()
    and approved.all(id => name_for(asked, id) is not none)
    and (outcome is :approved) == is_whole
    and to == Booking { ..closed, party, is_referred: from.is_referred and not is_whole }
}

// Whether a closing has the names, the labels, the counts and the limit that the decision rested
// on.
fn tells_the_grounds(change: Change, action: Action) -> Bool {
  :closed(closing) = action else return true
  request = change.from.request else return false
  Booking { party, is_confirmed, .. } = change.from
  if not is_confirmed {
    return closing.names == requested(party, request.wording.names, none)
  }

  limit = change.limit else return false
  closing.names == requested(party, request.wording.names, limit)
}

fn gives_a_reason(_change: Change, action: Action) -> Bool {
  :closed(closing) = action else return true
  closing.outcome is :approved | :withdrawn or not closing.reply.is_blank()
}

// It goes by the decider's rank at the time, since they may have another later.
fn remembers_refusals(change: Change, action: Action) -> Bool {
  is_refusal = action is :closed(closing) and closing.outcome is :declined | :partly_approved
  change.to.has_supervisor_refusal
    == (change.from.has_supervisor_refusal
      or (is_refusal and change.rank >= Role.supervisor.rank()))
}
