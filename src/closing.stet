// Ends a request, whether it's decided or withdrawn.
import calls { Seen }
import server/backend { Tx }
import ../share/party { Named, Passenger, are_distinct, name_for }
import ./basis { Basis }
import ./booking_rules
import ./decision_mail
import ./records { Booking, Closing, Message, Outcome, Request }
import ./stages
import ./state { State }

pub fn still_open(booking: Booking) -> Request {
  booking.request else fail calls.invalid("This request has already been decided or withdrawn.")
}

pub fn withdraw(edit db: State, tx: Tx, id: Str, booking: Booking) {
  _ = still_open(booking)
  closing = Closing {
    outcome: :withdrawn,
    names: stages.names_of(db, booking),
    approved: [],
    reply: "",
  }

  db.record(tx, id, Booking { ..booking, request: none }, :closed(closing))
}

// Approves the names that are asked for these passengers, and declines the rest. A decision has to
// come with what the decider's screen showed.
pub fn decide(
  edit db: State,
  edit tx: Tx,
  id: Str,
  booking: Booking,
  approved: [Int],
  reply: Message,
  seen: Seen<Basis>,
  is_by_supervisor: Bool,
) {
  proved require basis.was_seen(db, id, seen)

  asked = still_open(booking).wording.names
  outcome = outcome_of(asked, approved)
  if outcome is not :approved and reply.is_blank() {
    fail calls.invalid("Tell the traveler why it's declined.", field: "reply")
  }

  party = corrected(booking.party, asked, approved)
  is_referred = booking.is_referred and outcome is not :approved
  has_supervisor_refusal =
    booking.has_supervisor_refusal or (is_by_supervisor and outcome is not :approved)
  closed = Booking { ..booking, party, request: none, is_referred, has_supervisor_refusal }
  closing = Closing {
    outcome,
    names: stages.names_of(db, booking),
    approved: approved.list(),
    reply,
  }

  db.record(tx, id, closed, :closed(closing), seen: seen)
  decision_mail.add(edit db, edit tx, id, booking, outcome)
}

fn corrected(party: [Passenger], asked: [Named], approved: [Int]) -> List<Passenger> {
  claim if are_distinct(party, asked) { booking_rules.are_kept_apart(party, result) }
  claim if asked.all(it => approved.has(it.passenger)) {
    every passenger in result {
      if name_for(asked, passenger.id) is some(wanted) { passenger.corrected == wanted }
    }
  }

  party.map(it => if approved.has(it.id) {
    Passenger { ..it, corrected: name_for(asked, it.id) }
  } else {
    copy it
  })
}

fn outcome_of(asked: [Named], approved: [Int]) -> Outcome {
  if not approved.all(
    id => name_for(asked, id) is not none and approved.count(it => it == id) == 1
  ) {
    fail calls.invalid("Approve only names that are in the request, and each just once.")
  }

  if approved.is_empty() { return :declined }
  if asked.all(it => approved.has(it.passenger)) { :approved } else { :partly_approved }
}
