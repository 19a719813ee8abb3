// A booking as it's saved, with its open request, its history and its notes.
import calls
import time
import server/store
import ../share/names { Name }
import ../share/party { Named, Passenger, Requested, max_size }
import ./earlier { BookingV1, EventV1 }

// This has one spelling, so that the same booking can't be entered under two.
pub type Reference = Text where 5 <= it.size <= 15 and it.bytes.all(c => c is 'A'..='Z' | '0'..='9')

pub type Message = Text where it.char_count() <= 1_000, "Keep it to 1,000 characters."

// For each name that comes from a form.
pub fn check_name(name: Name) {
  claim succeeds == is_acceptable(name)

  if not name.hides_nothing() {
    fail calls.invalid(
      "There's a hidden character in {name.full()}, which can come with pasted text. Clear that name and type it again."
    )
  }

  if name.has_title() {
    fail calls.invalid("Leave the title out of {name.full()}. It isn't part of a name here.")
  }
}

pub spec fn is_acceptable(name: Name) -> Bool { name.hides_nothing() and not name.has_title() }

pub fn check_party_size(size: Size) {
  if size < 1 or size > max_size {
    fail calls.invalid("A booking has 1 to {max_size} passengers.")
  }
}

// All that a traveler says in a request.
pub data Wording { names: List<Named>, departs: time.Date, message: Message = "" }

pub data Request { wording: Wording, asked_at: Moment }

pub data Booking {
  traveler_id: Text,
  reference: Reference,
  airline_id: Text,
  party: List<Passenger>,
  // for a passenger whom an agent adds. The traveler's list has those below.
  next_id: Int = max_size,
  party_revision: Int = 0,  // This counts the changes to who is listed, or to a name first booked.
  is_confirmed: Bool = false,
  request: Request? = none,  // There's no room for a second open request.
  revision: Int = 0,  // This counts the wordings, and doesn't start again with a new request.

  // It has been handed over to the supervisors. Saved data and calls have "refer" for a handover.
  is_referred: Bool = false,
  has_supervisor_refusal: Bool = false,  // A supervisor has declined a name. That's for good.
}
  where 1 <= party.size <= max_size
    and party.all(one => one.id < next_id and party.count(other => other.id == one.id) == 1)
    and party.is_sorted_by(it => it.id)
    and (is_confirmed or party.all(it => it.booked == it.stated and it.corrected is none))
    and (if request is some(open) { are_for(open.wording.names, party) } else { true })

pub Booking is store.Row {
  version = 2
  fn upgrade(take old: BookingV1) -> Booking { old.upgraded() }
}

// There's at least one name, each is for someone in the party, and nobody has two.
fn are_for(names: [Named], party: [Passenger]) -> Bool {
  not names.is_empty() and names.all(one => {
    party.any(it => it.id == one.passenger)
      and names.count(it => it.passenger == one.passenger) == 1
  })
}

// The open request, for a call that can't do without one.
pub fn Booking.still_open(self) -> Request {
  @request else fail calls.invalid("This request has already been decided or withdrawn.")
}

// Once anyone's correction is approved, the list and every name first booked are locked.
pub fn Booking.is_locked(self) -> Bool { @party.any(it => it.corrected is not none) }

// Whether only a supervisor may decide its requests, however they're labeled.
pub fn Booking.is_with_supervisors(self) -> Bool { @is_referred or @has_supervisor_refusal }

// A booking that the desk turned away unconfirmed may have been a stranger's guess, so it doesn't
// keep the real traveler out.
pub fn Booking.holds_reference(self) -> Bool { @is_confirmed or @request is not none }

pub type Outcome = approved | declined | withdrawn | partly_approved

// How a request ended. It has its own copy of what was compared, since a limit can change later.
pub data Closing {
  outcome: Outcome,
  names: List<Requested>,
  approved: List<Int>,  // the ids of the passengers who got the name that was asked for
  reply: Message,
}

// The party as the desk confirmed it, and who joined or left then.
pub data Confirmation { party: List<Named>, added: List<Named> = [], removed: List<Named> = [] }

// The airline that a booking had and the one that the desk found, as they were called then.
pub data AirlineChange { from: Text, to: Text }

// A booking's traveler sees all of this.
pub type Action =
  | asked(Wording)
  | reworded(Wording)
  | confirmed(Confirmation)
  | unconfirmed
  | referred  // handed over
  | closed(Closing)
  | confirmed_with_airline(Confirmation, AirlineChange)

// Whether it's the desk's doing, and not the traveler's.
pub fn Action.is_work(self) -> Bool {
  match self {
    :asked(_) | :reworded(_) => false
    :confirmed(_) | :confirmed_with_airline(_, _) | :unconfirmed | :referred => true
    :closed(closing) => closing.outcome is not :withdrawn
  }
}

pub data Event { at: Moment, by_id: Text, action: Action }

pub Event is store.Row {
  version = 2
  fn upgrade(take old: EventV1) -> Event { old.upgraded() }
}

pub type NoteText = Text
  where not it.is_blank() and it.char_count() <= 2_000, "Write a note of up to 2,000 characters."

// A booking's traveler never sees this.
pub data Note { at: Moment, by_id: Text, text: NoteText }
