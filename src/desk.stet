// What agents and supervisors do with a request: confirm the party as first booked, and then
// decide.
import calls { Seen }
import server/backend { Tx, User }
import ../share/names { Name }
import ../share/party { Named, Passenger, has_larger, name_for, requested }
import ./access
import ./basis { Basis }
import ./closing
import ./history_rules
import ./records { Action, AirlineChange, Booking, Confirmation, Message }
import ./roles { Role }
import ./shown { ShownBooking }
import ./state { database, State }
import ./work { Work }

// What an agent found in the reservation system. `listed` has everyone who's on the booking now.
pub data Reservation { listed: List<Found>, added: List<Name> = [], airline_id: Text }

// There's no name if they aren't on the reservation.
pub data Found { key passenger: Int, name: Name? }

pub data Review {
  booking: ShownBooking,
  last_work: Work?,  // Unlike the booking's own, this counts notes.
  basis: Basis,
  other_attempts: List<Text>,  // the ids under which other accounts have entered this reference
  has_supervisor_refusal: Bool,
  may_decide: Bool,
  is_supervisor: Bool,
}

export query review(user: User, db: State, id: Text) -> Review {
  claim if succeeds { work.is_last_for_desk(db, id, result.last_work) }

  booking = access.desk_booking(db, user, id)
  attempts = db.bookings.all_with_key(it => it.reference, booking.reference).keys()
  Review {
    booking: shown.show(db, id, booking),
    last_work: work.last_for_desk(db, user, id),
    basis: basis.of(db, id, booking),
    other_attempts: attempts.filter(other => other != id),
    has_supervisor_refusal: booking.has_supervisor_refusal,
    may_decide: access.may_decide(db, user, booking),
    is_supervisor: access.is_supervisor(user),
  }
}

pub data TravelerAccount { email: Text, is_disabled: Bool }

// An agent compares its address with the reservation's, since anyone can type in a reference.
export query traveler_account(user: User, id: Text) -> TravelerAccount {
  claim if succeeds {
    any access.desk_booking(_, asker, asked_id) returned _ {
      asker.id == user.id and asked_id == id and user.role >= Role.agent.rank()
    }
  }

  booking = access.desk_booking(database.state(), user, id)
  member = database.members().get(booking.traveler_id) else fail calls.not_found()
  TravelerAccount { email: member.name, is_disabled: member.disabled }
}

// The airline is confirmed too, or a traveler could pick the one with the highest limit.
export mutation confirm(user: User, edit db: State, edit tx: Tx, id: Text, found: Reservation) {
  booking = access.desk_booking(db, user, id)
  request = closing.still_open(booking)
  if booking.is_confirmed {
    listed = booking.party.map(it => it.booked.full()).join(", ")
    fail calls.invalid("This booking has already been confirmed, as {listed}.")
  }

  airline = db.airlines.get(found.airline_id) else fail calls.invalid("Choose an airline.")
  party = party_as_found(booking, found)
  for asked in request.wording.names {
    if party.all(it => it.id != asked.passenger) {
      fail calls.invalid(
        "The request asks for {asked.name.full()}, so that passenger can't be removed."
      )
    }
  }

  confirmed = Booking {
    ..booking,
    party,
    next_id: booking.next_id + found.added.size,
    party_revision: revision_with(booking, party),
    is_confirmed: true,
    airline_id: found.airline_id,
  }

  confirmation = Confirmation {
    party: party.map(it => it.as_booked()),
    added: only_in(party, booking.party),
    removed: only_in(booking.party, party),
  }

  action: Action = if found.airline_id == booking.airline_id {
    :confirmed(confirmation)
  } else {
    :confirmed_with_airline(confirmation, AirlineChange {
      from: db.airline_of(booking).name,
      to: airline.name,
    })
  }

  db.record(tx, id, confirmed, action)
}

fn party_as_found(booking: Booking, found: Reservation) -> List<Passenger> {
  claim if succeeds {
    every passenger in result { may_be_confirmed(passenger, booking) }
  }

  // Otherwise a form could drop someone whom it never showed.
  if found.listed.map(it => it.passenger) != booking.party.map(it => it.id) {
    fail calls.invalid("The party has changed since you saw it. Look at it again.")
  }

  records.check_party_size(found.listed.count(it => it.name is not none) + found.added.size)
  var party = List<Passenger>()
  for i, passenger in booking.party {
    invariant every earlier in party { may_be_confirmed(earlier, booking) }

    booked = found.listed[i].name else continue
    records.check_name(booked)
    party.push(Passenger { ..passenger, booked })
  }

  for i, name in found.added {
    invariant every earlier in party { may_be_confirmed(earlier, booking) }

    records.check_name(name)
    party.push(Passenger { id: booking.next_id + i, stated: name, booked: name })
  }

  party
}

// Their name has passed the checks. They're either new, or were listed and are otherwise unchanged.
spec fn may_be_confirmed(passenger: Passenger, booking: Booking) -> Bool {
  Passenger { id, stated, booked, corrected } = passenger
  records.is_acceptable(booked)
    and ((id >= booking.next_id and stated == booked and corrected is none)
      or (any listed in booking.party {
        listed.id == id and listed.stated == stated and listed.corrected == corrected
      }))
}

fn only_in(party: [Passenger], other: [Passenger]) -> List<Named> {
  claim result == history_rules.missing_from(party, other)

  party.filter(one => other.all(it => it.id != one.id)).map(it => it.as_booked())
}

fn revision_with(booking: Booking, party: [Passenger]) -> Int {
  is_same = party.map(it => it.as_booked()) == booking.party.map(it => it.as_booked())
  if is_same { booking.party_revision } else { booking.party_revision + 1 }
}

// This is for an agent's slip. After a correction, it would start the count again.
export mutation undo_confirmation(user: User, edit db: State, edit tx: Tx, seen: Seen<Basis>) {
  access.check_supervisor(user)
  booking = as_seen(db, user, seen)
  if not booking.is_confirmed { fail calls.invalid("That name hasn't been confirmed.") }
  if booking.is_locked() {
    fail calls.invalid("A correction has been approved, so the party as first booked is locked.")
  }

  party = booking.party.map(it => Passenger { ..it, booked: it.stated })
  party_revision = revision_with(booking, party)
  undone = Booking { ..booking, party, party_revision, is_confirmed: false }
  db.record(tx, seen.value.id, undone, :unconfirmed)
}

// Closes the request. The passengers whose ids are in `approved` get the names that it asks for,
// and its other names are declined.
export mutation decide(
  user: User,
  edit db: State,
  edit tx: Tx,
  seen: Seen<Basis>,
  approved: List<Int>,
  reply: Message,
) {
  // With the rules about revisions, nobody decides on a wording or a party that they haven't seen.
  claim if succeeds { seen.value.is_current(old db) }

  // A server that refused every decision would keep the store's rules too.
  claim succeeds == is_allowed(old db, user, seen.value, approved, reply)
  claim if succeeds {
    (old db).bookings.row(seen.value.id) is some(earlier)
      and earlier.request is some(request)
      and db.bookings.row(seen.value.id) is some(saved)
      and saved.party.size == earlier.party.size
      and (every i, passenger in earlier.party {
        saved.party[i]
          == (if approved.has(passenger.id) {
            Passenger { ..passenger, corrected: name_for(request.wording.names, passenger.id) }
          } else {
            passenger
          })
      })
  }

  booking = as_seen(db, user, seen)
  _ = closing.still_open(booking)
  if not access.may_decide(db, user, booking) {
    fail calls.forbidden("A supervisor has to decide this request.")
  }

  if not booking.is_confirmed and not approved.is_empty() {
    fail calls.invalid("Confirm the name first booked before you approve.")
  }

  is_by_supervisor = access.is_supervisor(user)
  closing.decide(edit db, edit tx, seen.value.id, booking, approved, reply, seen, is_by_supervisor)
}

spec fn is_allowed(db: State, user: User, shown_basis: Basis, approved: [Int], reply: Str) -> Bool {
  shown_basis.is_current(db)
    and db.bookings.row(shown_basis.id) is some(booking)
    and booking.traveler_id != user.id
    and booking.request is some(request)
    and (booking.is_confirmed or approved.is_empty())
    and is_complete(request.wording.names, approved, reply)
    and (user.role >= Role.supervisor.rank()
      or (user.role >= Role.agent.rank()
        and not booking.is_referred
        and not booking.has_supervisor_refusal
        and not (booking.is_confirmed
          and has_larger(requested(booking.party, request.wording.names, shown_basis.limit)))))
}

// Only names in the request are approved, each once, and declining any has a reason.
spec fn is_complete(asked: [Named], approved: [Int], reply: Str) -> Bool {
  (every id in approved {
    name_for(asked, id) is not none and approved.count(it => it == id) == 1
  }) and (not reply.is_blank() or (every name in asked { approved.has(name.passenger) }))
}

// Returns the booking, unless it has changed since the user's screen showed it.
fn as_seen(db: State, user: User, seen: Seen<Basis>) -> Booking {
  booking = access.desk_booking(db, user, seen.value.id)
  message = if booking.revision != seen.value.revision {
    "The traveler has changed the wording since you saw it. Read it again before you decide."
  } else {
    "This request, its party, its airline or the airline's limit has changed since you saw it. Look at it again."
  }

  seen.check_unchanged(basis.of(db, seen.value.id, booking), message: message)
  booking
}
