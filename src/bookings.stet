// What a traveler does with their own bookings.
import calls { Edit, Seen }
import time
import unicode
import server/backend { Tx, User }
import ../share/names { Name }
import ./access
import ./closing
import ./records { Booking, Reference, Request, Wording }
import ./shown { ShownBooking, show }
import ./state { State }

const max_bookings = 200      // for an account, open or closed
const max_open_requests = 50  // for an account
const max_wordings = 100      // for a booking

pub data NewBooking { reference: Text, airline_id: Text, booked: Name, wording: Wording }

// Newest first.
export query mine(user: User, db: State) -> List<ShownBooking> {
  claim succeeds
  claim if succeeds {
    every booking in result { is_own(db, user, booking) }
  }

  claim if succeeds {
    every id: Text {
      if db.bookings.row(id)?.traveler_id == user.id {
        any booking in result { booking.id == id }
      }
    }
  }

  ids = db.bookings.all_with_key(it => it.traveler, user.id).reversed().keys()
  ids.map(id => show(db, id, access.own_booking(db, user, id)))
}

export query one(user: User, db: State, id: Text) -> ShownBooking {
  claim succeeds == (db.bookings.row(id)?.traveler_id == user.id)
  claim if succeeds { result.id == id and is_own(db, user, result) }

  show(db, id, access.own_booking(db, user, id))
}

spec fn is_own(db: State, user: User, sent: ShownBooking) -> Bool {
  db.bookings.row(sent.id) is some(booking)
    and booking.traveler_id == user.id
    and sent.is_about(db, booking)
}

// Adds a booking with its first request, and returns its id.
export mutation add(user: User, edit db: State, edit tx: Tx, details: NewBooking) -> Text {
  claim if succeeds {
    is_asking(db, result, details.wording) and db.bookings.row(result)?.stated == details.booked
  }

  reference = Reference.of(unicode.trim(details.reference).upper_ascii())
    else fail calls.invalid("A reference has 5 to 15 letters and digits.", field: "reference")
  if not db.airlines.has(details.airline_id) {
    fail calls.invalid("Choose an airline.", field: "airline_id")
  }

  if db.bookings
      .all_with_key(it => it.traveler, user.id)
      .values()
      .any(it => it.reference == reference) {
    fail calls.invalid(
      "You've already added this booking. Open it from My bookings.",
      field: "reference",
    )
  }

  if db.bookings_of(user.id) >= max_bookings {
    fail calls.invalid("An account can have up to {max_bookings} bookings. Please contact support.")
  }

  records.check_name(details.booked)
  id = tx.new_id()
  if db.bookings.has(id) { panic("a new id isn't in use") }
  booking = Booking {
    traveler_id: user.id,
    reference,
    airline_id: details.airline_id,
    stated: details.booked,
  }

  open_request(edit db, tx, id, booking, details.wording)
  id
}

export mutation ask_again(user: User, edit db: State, edit tx: Tx, id: Text, wording: Wording) {
  claim if succeeds { is_asking(db, id, wording) }

  open_request(edit db, tx, id, access.own_booking(db, user, id), wording)
}

export mutation reword(
  user: User,
  edit db: State,
  edit tx: Tx,
  id: Text,
  change: Edit<Wording>,
) -> Wording {
  claim if succeeds { is_asking(db, id, result) }

  booking = access.own_booking(db, user, id)
  request = closing.still_open(booking)
  wording = change.over(request.wording)

  // A new revision stops an approval, so saving the form as it was mustn't make one.
  if wording == request.wording { return wording }
  db.record(
    tx,
    id,
    with_request(booking, Request { ..request, wording }, tx.now),
    :reworded(wording),
  )
  wording
}

export mutation withdraw(user: User, edit db: State, edit tx: Tx, id: Text, revision: Seen<Int>) {
  claim succeeds
    == ((old db).bookings.row(id) is some(saved)
      and saved.traveler_id == user.id
      and saved.request is not none
      and saved.revision == revision.value)

  booking = access.own_booking(db, user, id)
  revision.check_unchanged(booking.revision)
  closing.close(edit db, edit tx, id, booking, :withdrawn, "")
}

// The store's rules hold an approval to the saved wording. This ties that to what the traveler
// sent.
spec fn is_asking(db: State, id: Str, wording: Wording) -> Bool {
  db.bookings.row(id)?.request?.wording == wording
}

fn open_request(edit db: State, tx: Tx, id: Str, booking: Booking, wording: Wording) {
  claim if booking.request is not none { fails }

  if booking.request is not none {
    fail calls.invalid("This booking already has an open request. Change that one instead.")
  }

  if db.bookings.find(it => it.held_reference, booking.reference) is some((holder, _))
      and holder != id {
    fail calls.invalid(
      "Another account has brought us this booking. If it's yours, please contact support."
    )
  }

  // This comes first, since withdrawing another request wouldn't help a booking that's out of
  // wordings.
  asking = with_request(booking, Request { wording, asked_at: tx.now }, tx.now)
  if db.open_requests_of(booking.traveler_id) >= max_open_requests {
    fail calls.invalid(
      "An account can have up to {max_open_requests} open requests. Withdraw a request, or wait for a decision."
    )
  }

  db.record(tx, id, asking, :asked(wording))
}

fn with_request(booking: Booking, request: Request, now: Moment) -> Booking {
  if booking.revision >= max_wordings {
    fail calls.invalid(
      "A booking can have up to {max_wordings} wordings, counting each request and each change to one. Please contact support."
    )
  }

  records.check_name(request.wording.name)
  if request.wording.name.is_written_as(booking.current_name()) {
    fail calls.invalid("The booking already has that name.")
  }

  // The last time zone to finish a day is twelve hours behind UTC.
  if request.wording.departs < time.date(now - 12h) {
    fail calls.invalid("That date has passed. Enter the date of your next flight.")
  }

  Booking { ..booking, request, revision: booking.revision + 1 }
}
