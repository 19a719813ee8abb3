// What earlier builds saved, and how it's read today.
import json { Json }
import time
import server/store
import ../share/changes { Measure }
import ../share/names { Name }
import ../share/party { Named, Passenger, Requested }
import ./records {
  Action, AirlineChange, Booking, Closing, Confirmation, Event, Message, Outcome, Reference,
  Request, Wording,
}
import ./state { State }

// ## Bookings and events from before there were parties

// Each is read as a party of one.
const only_passenger = 0

pub data WordingV1 { name: Name, departs: time.Date, message: Message = "" }
pub data RequestV1 { wording: WordingV1, asked_at: Moment }

pub data BookingV1 {
  traveler_id: Text,
  reference: Reference,
  airline_id: Text,
  stated: Name,
  original: Name? = none,
  corrected: Name? = none,
  request: RequestV1? = none,
  revision: Int = 0,
  is_referred: Bool = false,
} where corrected is none or original is not none

pub BookingV1 is store.Row

pub data ClosingV1 {
  outcome: Outcome,
  booked: Name,
  wanted: Name,
  measure: Measure?,
  reply: Message,
}

pub type ActionV1 =
  | asked(WordingV1)
  | reworded(WordingV1)
  | confirmed(Name)
  | unconfirmed
  | referred
  | closed(ClosingV1)
  | confirmed_with_airline(Name, AirlineChange)

pub data EventV1 { at: Moment, by_id: Text, action: ActionV1 }

pub EventV1 is store.Row

pub fn BookingV1.upgraded(self) -> Booking {
  claim never panics

  booked = @original else @stated
  Booking {
    traveler_id: @traveler_id,
    reference: @reference,
    airline_id: @airline_id,
    party: [Passenger { id: only_passenger, stated: @stated, booked, corrected: @corrected }],
    is_confirmed: @original is not none,
    request: @request.map(it => Request { wording: it.wording.upgraded(), asked_at: it.asked_at }),
    revision: @revision,
    is_referred: @is_referred,
  }
}

pub fn EventV1.upgraded(self) -> Event {
  action: Action = match @action {
    :asked(wording) => :asked(wording.upgraded())
    :reworded(wording) => :reworded(wording.upgraded())
    :confirmed(name) => :confirmed(Confirmation { party: only(name) })
    :confirmed_with_airline(name, airlines) =>
      :confirmed_with_airline(Confirmation { party: only(name) }, airlines)
    :unconfirmed => :unconfirmed
    :referred => :referred
    :closed(closing) => :closed(closing.upgraded())
  }

  Event { at: @at, by_id: @by_id, action }
}

fn only(name: Name) -> List<Named> { [Named { passenger: only_passenger, name }] }

fn WordingV1.upgraded(self) -> Wording {
  Wording { names: only(@name), departs: @departs, message: @message }
}

fn ClosingV1.upgraded(self) -> Closing {
  ClosingV1 { outcome, booked, wanted, measure, reply } = self
  Closing {
    outcome,
    names: [Requested { passenger: only_passenger, booked, wanted, measure }],
    approved: if outcome is :approved { [only_passenger] } else { [] },
    reply,
  }
}

// ## Mail that was left waiting

// A decision's mail from before there were parties, when none was partly approved.
pub data NoticeV1 { booking_id: Text, is_approved: Bool }

pub NoticeV1 is Json

pub fn NoticeV1.outcome(self) -> Outcome {
  if @is_approved { :approved } else { :declined }
}

// For a mail from a build that kept no order. Nothing says which mails have overtaken it, so it has
// to give the outcome of its booking's latest decision.
pub fn is_outdated_mail(db: State, booking_id: Str, outcome: Outcome) -> Bool {
  for row in db.events.all().under(booking_id).reversed() {
    if row.value().action is :closed(closing) and closing.outcome is not :withdrawn {
      return closing.outcome != outcome
    }
  }

  panic("a mail is about a decision")
}
