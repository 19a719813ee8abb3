// A booking, drawn as a boarding pass.
import locale
import widgets/relative_time { RelativeTime }
import ../../src/records { Closing, Outcome }
import ../../src/shown { ShownBooking }
import ../../src/stages { Stage }
import ../../src/work { Work }

pub view Ticket(booking: ShownBooking, last_work: Work?) {
  <div class="ticket">
    <div class="pass">
      <dl class="details">
        <div class="passenger">
          <dt>
            if booking.party.size == 1 { "Name on the booking" } else { "Names on the booking" }
            if not booking.is_confirmed { ", not yet confirmed" }
          </dt>
          for place, passenger in booking.party {
            <dd>
              if booking.party.size > 1 { <span class="place">"{place + 1} "</span> }
              <span>
                for i, word in words(passenger.current_name().on_ticket()) key i {
                  <span class="word">{word}</span><wbr/>
                }
                if booking.party.size > 1 and passenger.corrected is not none {
                  " "
                  <small class="first-booked">"First booked as {passenger.booked.full()}"</small>
                }
              </span>
            </dd>
          }
        </div>
        <div><dt>"Airline"</dt><dd>{booking.airline}</dd></div>
        if booking.request is some(request) {
          <div><dt>"Flies"</dt><dd>{locale.date(request.wording.departs)}</dd></div>
        }
        if booking.party is [only] and only.corrected is not none {
          <div><dt>"First booked as"</dt><dd>{only.booked.full()}</dd></div>
        }
      </dl>
      <p class="last-work">
        if last_work is some(work) {
          "Last worked on by {work.by}, " <RelativeTime at={work.at} is_past={true}/>
        } else {
          "Not worked on yet"
        }
      </p>
    </div>
    <div class="stub">
      <dl><dt>"Booking"</dt><dd class="code">{booking.reference}</dd></dl>
      if booking.request is some(request) {
        <StageStatus stage={request.stage}/>
      } else if last_closing(booking) is some(closing) {
        <OutcomeStatus outcome={closing.outcome}/>
      }
    </div>
  </div>
}

const word_ends = ascii_set("/ -.")

// A line may break after each of these. A browser wouldn't break at a slash or a period by itself.
fn words(name: Str) -> List<Text> {
  var found = List<Text>()
  for i, c in name.bytes {
    if i == 0 or (word_ends.has(name[i - 1]) and not word_ends.has(c)) { found.push("") }
    found[found.size - 1].push(c)
  }

  found
}

// How each of a booking's earlier requests ended, oldest first.
pub fn closings(booking: ShownBooking) -> List<Closing> {
  booking.history.filter_map(entry => if entry.action is :closed(closing) {
    some(copy closing)
  } else {
    none
  })
}

pub fn last_closing(booking: ShownBooking) -> Closing? { closings(booking).last() }

pub view StageStatus(stage: Stage) {
  match stage {
    :to_confirm => <span class="status">"To be confirmed"</span>
    :for_agent => <span class="status primary">"With an agent"</span>
    :for_supervisor => <span class="status warning">"With a supervisor"</span>
  }
}

pub table outcome_title(outcome: Outcome) -> Str {
  :approved        => "Approved"
  :partly_approved => "Partly approved"
  :declined        => "Declined"
  :withdrawn       => "Withdrawn"
}

pub view OutcomeStatus(outcome: Outcome) {
  <span
    class="status"
    class.success={outcome is :approved}
    class.warning={outcome is :partly_approved}
    class.danger={outcome is :declined}
  >
    {outcome_title(outcome)}
  </span>
}

pub fn outcome_for(closing: Closing, passenger: Int) -> Outcome {
  if closing.outcome is :withdrawn { return :withdrawn }
  if closing.approved.has(passenger) { :approved } else { :declined }
}
