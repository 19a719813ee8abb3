// A booking, drawn as a boarding pass.
import locale
import widgets/relative_time { RelativeTime }
import ../../share/names { word_breaks }
import ../../src/shown { ShownBooking }
import ../../src/work { Work }
import ./closings
import ./statuses { OutcomeStatus, StageStatus }

pub view Ticket(booking: ShownBooking, last_work: Work?) {
  <div class="ticket">
    <div class="pass">
      <dl class="details">
        <div class="passenger">
          <dt>
            if booking.party.size == 1 { "Name on the booking" } else { "Names on the booking" }
            if not booking.is_confirmed { ", not yet confirmed" }
          </dt>
          for place, passenger in booking.party {
            <dd>
              if booking.party.size > 1 { <span class="place">"{place + 1} "</span> }
              <span>
                for i, word in words(passenger.current_name().on_ticket()) key i {
                  <span class="word">{word}</span><wbr/>
                }
                if booking.party.size > 1 and passenger.corrected is not none {
                  " "
                  <small class="first-booked">"First booked as {passenger.booked.full()}"</small>
                }
              </span>
            </dd>
          }
        </div>
        <div><dt>"Airline"</dt><dd>{booking.airline}</dd></div>
        if booking.request is some(request) {
          <div><dt>"Flies"</dt><dd>{locale.date(request.wording.departs)}</dd></div>
        }
        if booking.party is [only] and only.corrected is not none {
          <div><dt>"First booked as"</dt><dd>{only.booked.full()}</dd></div>
        }
      </dl>
      <p class="last-work">
        if last_work is some(work) {
          "Last worked on by {work.by}, " <RelativeTime at={work.at} is_past={true}/>
        } else {
          "Not worked on yet"
        }
      </p>
    </div>
    <div class="stub">
      <dl><dt>"Booking"</dt><dd class="code">{booking.reference}</dd></dl>
      if booking.request is some(request) {
        <StageStatus stage={request.stage}/>
      } else if closings.last(booking) is some(closing) {
        <OutcomeStatus outcome={closing.outcome}/>
      }
    </div>
  </div>
}

// A line may break after each of these. A browser wouldn't break at a slash or a period by itself.
fn words(name: Str) -> List<Text> {
  var found = List<Text>()
  for i, c in name.bytes {
    if i == 0 or (ends_word(name[i - 1]) and not ends_word(c)) { found.push("") }
    found[found.size - 1].push(c)
  }

  found
}

// A ticket also has a slash, between the family name and the given names.
fn ends_word(c: u8) -> Bool { word_breaks.has(c) or c == '/' }
