// What a booking's history may say about a change to it. `State.rules` applies these. They're
// written apart from the mutations, so that one slip can't change both the record and its check.
import ../share/changes
import ./booking_rules { Change }
import ./records { Action, Booking, Outcome, Request }

// Whether `action` is what happened to the booking, and all that happened.
pub fn tells_the_change(change: Change, action: Action, now: Moment) -> Bool {
  Change { from, to, .. } = change
  match action {
    :asked(wording) => from.request is none
      and to
        == Booking { ..from, request: Request { wording, asked_at: now }, revision: to.revision }
    :reworded(wording) => from.request is some(request)
      and wording != request.wording
      and to == Booking { ..from, request: Request { ..request, wording }, revision: to.revision }
    :confirmed(name) => from.original is none and to == Booking { ..from, original: name }
    :confirmed_with_airline(name, airlines) => from.original is none
      and to.airline_id != from.airline_id
      and change.airline_names.0 == airlines.from
      and change.airline_names.1 == airlines.to
      and to == Booking { ..from, original: name, airline_id: to.airline_id }
    :unconfirmed => from.original is not none
      and from.corrected is none
      and to == Booking { ..from, original: none }
    :referred => not from.is_referred and to == Booking { ..from, is_referred: true }
    :closed(closing) => tells_the_outcome(change, closing.outcome)
  }
}

// Only a booking's traveler withdraws a request, and only someone else decides it.
fn tells_the_outcome(change: Change, outcome: Outcome) -> Bool {
  Change { from, to, .. } = change
  request = from.request else return false
  if (outcome is :withdrawn) != (change.user_id == from.traveler_id) { return false }
  if outcome is not :approved { return to == Booking { ..from, request: none } }
  from.original is not none
    and to == Booking { ..from, request: none, corrected: request.wording.name, is_referred: false }
}

// Whether a closing has the names, the label, the count and the limit that the decision rested on.
pub fn tells_the_grounds(change: Change, action: Action) -> Bool {
  :closed(closing) = action else return true
  request = change.from.request else return false
  wanted = request.wording.name
  if closing.wanted != wanted { return false }
  original = change.from.original
    else return closing.booked == change.from.stated and closing.measure is none
  limit = change.limit else return false
  closing.booked == original and closing.measure == changes.measure(original, wanted, limit)
}

pub fn gives_a_reason(_change: Change, action: Action) -> Bool {
  :closed(closing) = action else return true
  closing.outcome is not :declined or not closing.reply.is_blank()
}
