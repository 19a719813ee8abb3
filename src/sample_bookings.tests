// The bookings and events on which the store's rules are tested.
import time
import ../share/names { Name }
import ../share/party { Passenger, asked_of, name_for, party_of, requested }
import ./records { Booking, Closing, Confirmation, Outcome, Request, Wording }

pub fn asking_for(names: Str) -> Request {
  wording = Wording {
    names: asked_of(names.split_text(", ").list()),
    departs: time.date(Moment.epoch()),
  }

  Request { wording, asked_at: Moment.epoch() }
}

// Ann's booking as it goes along. By the end, she's two edits from the last name and four from the
// first, where the limit is two.
pub fn unconfirmed() -> Booking {
  Booking {
    traveler_id: "ann",
    reference: "ABC123",
    airline_id: "tern",
    party: party_of(["Maria/Larsen"]),
    request: asking_for("Mario/Larson"),
    revision: 1,
  }
}

pub fn confirmed() -> Booking { Booking { ..unconfirmed(), is_confirmed: true } }

pub fn drifting() -> Booking {
  Booking { ..approved(confirmed()), request: asking_for("Marco/Carson"), revision: 2 }
}

pub fn approved(booking: Booking) -> Booking {
  asked = booking.request?.wording.names else panic("no request is open")
  party =
    booking.party.map(it => Passenger { ..it, corrected: name_for(asked, it.id) else it.corrected })
  Booking { ..booking, party, request: none }
}

// The booking, once a supervisor has declined its request.
pub fn refused(booking: Booking) -> Booking {
  Booking { ..booking, request: none, has_supervisor_refusal: true }
}

// The booking, with its first passenger's name first booked put right.
pub fn rebooked(booking: Booking, name: Name) -> Booking {
  var changed = booking
  changed.party[0].booked = name
  changed.party_revision += 1
  changed
}

// The booking, with Tom added under that id.
pub fn with_tom(booking: Booking, id: Int = 9) -> Booking {
  tom = Passenger { ..party_of(["Tom/Larsen"])[0], id }
  Booking {
    ..booking,
    party: booking.party + [tom],
    next_id: max(booking.next_id, id + 1),
    party_revision: booking.party_revision + 1,
  }
}

pub fn confirmation(name: Str) -> Confirmation { Confirmation { party: asked_of([name]) } }

pub fn closing_of(booking: Booking, outcome: Outcome) -> Closing {
  asked = booking.request?.wording.names else panic("no request is open")
  Closing {
    outcome,
    names: requested(booking.party, asked, if booking.is_confirmed { some(2) } else { none }),
    approved: if outcome is :approved { asked.map(it => it.passenger) } else { [] },
    reply: "As we said.",
  }
}
