// Confirming a party as first booked, and undoing that.
part of desk

// What an agent found in the reservation system. `listed` has everyone who's on the booking now.
pub data Reservation { listed: List<Found>, added: List<Name> = [], airline_id: Text }

// There's no name if they aren't on the reservation.
pub data Found { key passenger: Int, name: Name? }

// The airline is confirmed too, or a traveler could pick the one with the highest limit.
export mutation confirm(user: User, edit db: State, edit tx: Tx, id: Text, found: Reservation) {
  booking = access.desk_booking(db, user, id)
  request = booking.still_open()
  if booking.is_confirmed {
    listed = booking.party.map(it => it.booked.full()).join(", ")
    fail calls.invalid("This booking has already been confirmed, as {listed}.")
  }

  airline = db.airlines.get(found.airline_id) else fail calls.invalid("Choose an airline.")
  party = party_as_found(booking, found)
  for asked in request.wording.names {
    if party.all(it => it.id != asked.passenger) {
      fail calls.invalid(
        "The request asks for {asked.name.full()}, so that passenger can't be removed."
      )
    }
  }

  confirmed = Booking {
    ..booking,
    party,
    next_id: booking.next_id + found.added.size,
    party_revision: revision_with(booking, party),
    is_confirmed: true,
    airline_id: found.airline_id,
  }

  confirmation = Confirmation {
    party: party.map(it => it.as_booked()),
    added: only_in(party, booking.party),
    removed: only_in(booking.party, party),
  }

  action: Action = if found.airline_id == booking.airline_id {
    :confirmed(confirmation)
  } else {
    :confirmed_with_airline(confirmation, AirlineChange {
      from: db.airline_of(booking).name,
      to: airline.name,
    })
  }

  db.record(tx, id, confirmed, action)
}

fn party_as_found(booking: Booking, found: Reservation) -> List<Passenger> {
  claim if succeeds {
    every passenger in result { may_be_confirmed(passenger, booking) }
  }

  // Otherwise a form could drop someone whom it never showed.
  if found.listed.map(it => it.passenger) != booking.party.map(it => it.id) {
    fail calls.invalid("The party has changed since you saw it. Look at it again.")
  }

  records.check_party_size(found.listed.count(it => it.name is not none) + found.added.size)
  var party = List<Passenger>()
  for i, passenger in booking.party {
    invariant every earlier in party { may_be_confirmed(earlier, booking) }

    booked = found.listed[i].name else continue
    records.check_name(booked)
    party.push(Passenger { ..passenger, booked })
  }

  for i, name in found.added {
    invariant every earlier in party { may_be_confirmed(earlier, booking) }

    records.check_name(name)
    party.push(Passenger { id: booking.next_id + i, stated: name, booked: name })
  }

  party
}

// Their name has passed the checks. They're either new, or were listed and are otherwise unchanged.
spec fn may_be_confirmed(passenger: Passenger, booking: Booking) -> Bool {
  Passenger { id, stated, booked, corrected } = passenger
  records.is_acceptable(booked)
    and ((id >= booking.next_id and stated == booked and corrected is none)
      or (any listed in booking.party {
        listed.id == id and listed.stated == stated and listed.corrected == corrected
      }))
}

fn only_in(party: [Passenger], other: [Passenger]) -> List<Named> {
  claim result == history_rules.missing_from(party, other)

  party.filter(one => other.all(it => it.id != one.id)).map(it => it.as_booked())
}

fn revision_with(booking: Booking, party: [Passenger]) -> Int {
  is_same = party.map(it => it.as_booked()) == booking.party.map(it => it.as_booked())
  if is_same { booking.party_revision } else { booking.party_revision + 1 }
}

// This is for an agent's slip. After a correction, it would start the count again.
export mutation undo_confirmation(user: User, edit db: State, edit tx: Tx, seen: Seen<Basis>) {
  access.check_supervisor(user)
  booking = as_seen(db, user, seen)
  if not booking.is_confirmed { fail calls.invalid("That name hasn't been confirmed.") }
  if booking.is_locked() {
    fail calls.invalid("A correction has been approved, so the party as first booked is locked.")
  }

  party = booking.party.map(it => Passenger { ..it, booked: it.stated })
  party_revision = revision_with(booking, party)
  undone = Booking { ..booking, party, party_revision, is_confirmed: false }
  db.record(tx, seen.value.id, undone, :unconfirmed)
}
