// The desk's screen for one booking. What staff do from it is in the two parts, whose calls are
// served under this file's name. A handover is in handover.stet.
part confirming, deciding

import calls { Seen }
import server/backend { Tx, User }
import ../share/names { Name }
import ../share/party { Named, Passenger, has_larger, name_for, requested }
import ../share/resemblance { are_distinct }
import ./access
import ./basis { Basis }
import ./booking_rules
import ./decision_mail
import ./history_rules
import ./records { Action, AirlineChange, Booking, Closing, Confirmation, Message, Outcome }
import ./roles { Role }
import ./shown { ShownBooking }
import ./stages
import ./state { database, State }
import ./work { Work }

pub data Review {
  booking: ShownBooking,
  last_work: Work?,  // Unlike the booking's own, this counts notes.
  basis: Basis,
  other_attempts: List<Text>,  // the ids under which other accounts have entered this reference
  has_supervisor_refusal: Bool,
  may_decide: Bool,
  is_supervisor: Bool,
}

export query review(user: User, db: State, id: Text) -> Review {
  claim if succeeds { work.is_last_for_desk(db, id, result.last_work) }

  booking = access.desk_booking(db, user, id)
  attempts = db.bookings.all_with_key(it => it.reference, booking.reference).keys()
  Review {
    booking: shown.show(db, id, booking),
    last_work: work.last_for_desk(db, user, id),
    basis: basis.of(db, id, booking),
    other_attempts: attempts.filter(other => other != id),
    has_supervisor_refusal: booking.has_supervisor_refusal,
    may_decide: access.may_decide(db, user, booking),
    is_supervisor: access.is_supervisor(user),
  }
}

pub data TravelerAccount { email: Text, is_disabled: Bool }

// An agent compares its address with the reservation's, since anyone can type in a reference.
export query traveler_account(user: User, id: Text) -> TravelerAccount {
  claim if succeeds {
    any access.desk_booking(_, asker, asked_id) returned _ {
      asker.id == user.id and asked_id == id and user.role >= Role.agent.rank()
    }
  }

  booking = access.desk_booking(database.state(), user, id)
  member = database.members().get(booking.traveler_id) else fail calls.not_found()
  TravelerAccount { email: member.name, is_disabled: member.disabled }
}

// Returns the booking, unless it has changed since the user's screen showed it.
fn as_seen(db: State, user: User, seen: Seen<Basis>) -> Booking {
  booking = access.desk_booking(db, user, seen.value.id)
  message = if booking.revision != seen.value.revision {
    "The traveler has changed the wording since you saw it. Read it again before you decide."
  } else {
    "This request, its party, its airline or the airline's limit has changed since you saw it. Look at it again."
  }

  seen.check_unchanged(basis.of(db, seen.value.id, booking), message: message)
  booking
}
