// A booking as it's saved, with its open request, its history and its notes.
import calls
import time
import ../share/changes { Measure }
import ../share/names { Name }

// This has one spelling, so that the same booking can't be entered under two.
pub type Reference = Text where 5 <= it.size <= 15 and it.bytes.all(c => c is 'A'..='Z' | '0'..='9')

pub type Message = Text where it.char_count() <= 1_000, "Keep it to 1,000 characters."

// For each name that comes from a form.
pub fn check_name(name: Name) {
  claim succeeds == (name.hides_nothing() and not name.has_title())

  if not name.hides_nothing() {
    fail calls.invalid(
      "There's a hidden character in {name.full()}, which can come with pasted text. Clear that name and type it again."
    )
  }

  if name.has_title() {
    fail calls.invalid("Leave the title out of {name.full()}. It isn't part of a name here.")
  }
}

// All that a traveler says in a request.
pub data Wording { name: Name, departs: time.Date, message: Message = "" }

pub data Request { wording: Wording, asked_at: Moment }

pub data Booking {
  traveler_id: Text,
  reference: Reference,
  airline_id: Text,
  stated: Name,  // the name first booked, according to the traveler
  original: Name? = none,  // the name first booked, once the desk has confirmed it
  corrected: Name? = none,  // the name that was last approved
  request: Request? = none,  // There's no room for a second open request.
  revision: Int = 0,  // This counts the wordings, and doesn't start again with a new request.
  is_referred: Bool = false,
} where corrected is none or original is not none

pub fn Booking.booked_name(self) -> Name { @original else @stated }
pub fn Booking.current_name(self) -> Name { @corrected else @booked_name() }

// A booking that the desk turned away unconfirmed may have been a stranger's guess, so it doesn't
// keep the real traveler out.
pub fn Booking.holds_reference(self) -> Bool { @original is not none or @request is not none }

pub type Outcome = approved | declined | withdrawn

// How a request ended. It has its own copy of what was compared, since a limit can change later.
pub data Closing {
  outcome: Outcome,
  booked: Name,
  wanted: Name,
  measure: Measure?,  // none if the name first booked hadn't been confirmed
  reply: Message,
}

// The airline that a booking had and the one that the desk found, as they were called then.
pub data AirlineChange { from: Text, to: Text }

// A booking's traveler sees all of this.
pub type Action =
  | asked(Wording)
  | reworded(Wording)
  | confirmed(Name)
  | unconfirmed
  | referred
  | closed(Closing)
  | confirmed_with_airline(Name, AirlineChange)

pub data Event { at: Moment, by_id: Text, action: Action }

pub type NoteText = Text
  where not it.is_blank() and it.char_count() <= 2_000, "Write a note of up to 2,000 characters."

// A booking's traveler never sees this.
pub data Note { at: Moment, by_id: Text, text: NoteText }
