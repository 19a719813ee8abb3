// What a traveler does with their own bookings.
import calls { Edit, Seen }
import unicode
import server/backend { Tx, User }
import ../share/flights
import ../share/names { Name }
import ../share/party { Named, Passenger }
import ./access
import ./records { Booking, Closing, Reference, Request, Wording }
import ./shown { ShownBooking, show }
import ./stages
import ./state { State }

const max_bookings = 200      // for an account, open or closed
const max_open_requests = 50  // for an account
const max_wordings = 100      // for a booking

// Each passenger's id is their position in `booked`, and `wording` goes by those.
pub data NewBooking { reference: Text, airline_id: Text, booked: List<Name>, wording: Wording }

// Newest first.
export query mine(user: User, db: State) -> List<ShownBooking> {
  claim succeeds
  claim if succeeds {
    every booking in result { is_own(db, user, booking) }
  }

  claim if succeeds {
    every id: Text {
      if db.bookings.row(id)?.traveler_id == user.id {
        any booking in result { booking.id == id }
      }
    }
  }

  ids = db.bookings.all_with_key(it => it.traveler, user.id).reversed().keys()
  ids.map(id => show(db, id, access.own_booking(db, user, id), is_brief: true))
}

export query one(user: User, db: State, id: Text) -> ShownBooking {
  claim succeeds == (db.bookings.row(id)?.traveler_id == user.id)
  claim if succeeds { result.id == id and is_own(db, user, result) }

  show(db, id, access.own_booking(db, user, id))
}

spec fn is_own(db: State, user: User, sent: ShownBooking) -> Bool {
  db.bookings.row(sent.id) is some(booking)
    and booking.traveler_id == user.id
    and sent.is_about(db, booking)
}

// Adds a booking with its first request, and returns its id.
export mutation add(user: User, edit db: State, edit tx: Tx, details: NewBooking) -> Text {
  claim if succeeds {
    is_asking(db, result, details.wording)
      and db.bookings.row(result) is some(saved)
      and saved.party.size == details.booked.size
      and (every i, passenger in saved.party {
        passenger.id == i and passenger.stated == details.booked[i]
      })
  }

  reference = Reference.of(unicode.trim(details.reference).upper_ascii())
    else fail calls.invalid("A reference has 5 to 15 letters and digits.", field: "reference")
  if not db.airlines.has(details.airline_id) {
    fail calls.invalid("Choose an airline.", field: "airline_id")
  }

  if db.bookings
      .all_with_key(it => it.traveler, user.id)
      .values()
      .any(it => it.reference == reference) {
    fail calls.invalid(
      "You've already added this booking. Open it from My bookings.",
      field: "reference",
    )
  }

  if db.bookings_of(user.id) >= max_bookings {
    fail calls.invalid("An account can have up to {max_bookings} bookings. Please contact support.")
  }

  party = new_party(details.booked)
  id = tx.new_id()
  if db.bookings.has(id) { panic("a new id isn't in use") }
  booking = Booking { traveler_id: user.id, reference, airline_id: details.airline_id, party }
  open_request(edit db, tx, id, booking, details.wording)
  id
}

fn new_party(booked: [Name]) -> List<Passenger> {
  records.check_party_size(booked.size)
  for name in booked { records.check_name(name) }
  List.filled_by(booked.size, id => Passenger { id, stated: booked[id], booked: booked[id] })
}

export mutation ask_again(user: User, edit db: State, edit tx: Tx, id: Text, wording: Wording) {
  claim if succeeds { is_asking(db, id, wording) }

  open_request(edit db, tx, id, access.own_booking(db, user, id), wording)
}

export mutation reword(
  user: User,
  edit db: State,
  edit tx: Tx,
  id: Text,
  change: Edit<Wording>,
) -> Wording {
  claim if succeeds { is_asking(db, id, result) }

  booking = access.own_booking(db, user, id)
  request = booking.still_open()
  wording = change.over(request.wording)

  // A new revision stops an approval, so saving the form as it was mustn't make one.
  if says_the_same(wording, request.wording) { return request.wording }
  db.record(
    tx,
    id,
    with_request(booking, Request { ..request, wording }, tx.now),
    :reworded(wording),
  )
  wording
}

export mutation withdraw(user: User, edit db: State, edit tx: Tx, id: Text, revision: Seen<Int>) {
  claim succeeds
    == ((old db).bookings.row(id) is some(saved)
      and saved.traveler_id == user.id
      and saved.request is not none
      and saved.revision == revision.value)

  booking = access.own_booking(db, user, id)
  revision.check_unchanged(booking.revision)
  _ = booking.still_open()
  names = stages.names_of(db, booking)
  closing = Closing { outcome: :withdrawn, names, approved: [], reply: "" }
  db.record(tx, id, Booking { ..booking, request: none }, :closed(closing))
}

// The store's rules hold an approval to the saved wording. This ties that to what the traveler
// sent.
spec fn is_asking(db: State, id: Str, wording: Wording) -> Bool {
  db.bookings.row(id)?.request?.wording == wording
}

// The order of the names means nothing.
fn says_the_same(wording: Wording, saved: Wording) -> Bool {
  Wording { ..wording, names: saved.names } == saved
    and wording.names.size == saved.names.size
    and saved.names.all(it => wording.names.has(it))
}

fn open_request(edit db: State, tx: Tx, id: Str, booking: Booking, wording: Wording) {
  claim if booking.request is not none { fails }

  if booking.request is not none {
    fail calls.invalid("This booking already has an open request. Change that one instead.")
  }

  if db.bookings.find(it => it.held_reference, booking.reference) is some((holder, _))
      and holder != id {
    fail calls.invalid(
      "Another account has brought us this booking. If it's yours, please contact support."
    )
  }

  // This comes first, since withdrawing another request wouldn't help a booking that's out of
  // wordings.
  asking = with_request(booking, Request { wording, asked_at: tx.now }, tx.now)
  if db.open_requests_of(booking.traveler_id) >= max_open_requests {
    fail calls.invalid(
      "An account can have up to {max_open_requests} open requests. Withdraw a request, or wait for a decision."
    )
  }

  db.record(tx, id, asking, :asked(wording))
}

fn with_request(booking: Booking, request: Request, now: Moment) -> Booking {
  if booking.revision >= max_wordings {
    fail calls.invalid(
      "A booking can have up to {max_wordings} wordings, counting each request and each change to one. Please contact support."
    )
  }

  check_names(booking, request.wording.names)

  if flights.has_departed(request.wording.departs, now) {
    fail calls.invalid("That date has passed. Enter the date of your next flight.")
  }

  Booking { ..booking, request, revision: booking.revision + 1 }
}

fn check_names(booking: Booking, names: [Named]) {
  claim if succeeds {
    every asked in names { records.is_acceptable(asked.name) }
  }

  if names.is_empty() { fail calls.invalid("Choose at least one name to correct.") }
  for asked in names {
    place = booking.party.find_where(it => it.id == asked.passenger) else fail calls.invalid(
      "The passenger you want to call {asked.name.full()} isn't on this booking. Take them out of the request."
    )
    if names.count(it => it.passenger == asked.passenger) > 1 {
      fail calls.invalid("Ask for just one name for passenger {place + 1}.")
    }

    records.check_name(asked.name)
    if asked.name.is_written_as(booking.party[place].current_name()) {
      who = if booking.party.size == 1 { "The booking" } else { "Passenger {place + 1}" }
      fail calls.invalid("{who} already has that name.")
    }
  }
}
