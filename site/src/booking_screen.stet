// One of a traveler's bookings, where they follow a request, reword it, withdraw it or ask again.
import calls
import editing { Draft }
import widgets/dialog
import ../../share/party { Named, wanted_text }
import ../../src/bookings
import ../../src/records { Wording }
import ../../src/shown { OpenRequest, ShownBooking }
import ../../src/stages { Stage }
import ./closings
import ./history { History }
import ./layout { Shell }
import ./passengers
import ./requested_name { RequestedName }
import ./statuses { OutcomeStatus }
import ./ticket { Ticket }
import ./wording_fields { WordingFields, candidates }

view BookingScreen(id: Text) at "/bookings/{id}" in Shell {
  live booking = await Server.bookings.one(id)

  <title>"Booking {@booking.reference}"</title>
  <div class="stack reading cards">
    <h1>"Your booking"</h1>
    <Ticket booking={@booking} last_work={@booking.last_work}/>
    if @booking.request is some(request) {
      <YourRequest booking={@booking} request={request}/>
    } else {
      <Answer booking={@booking}/>
    }
    <History entries={@booking.history} party={@booking.party}/>
  </div>
}

table next_step(stage: Stage) -> Str {
  :to_confirm     => "We have your request. An agent will first check the name that was booked."
  :for_agent      => "We've checked the name that was booked. An agent will decide next."
  :for_supervisor => "A supervisor will decide this request."
}

view YourRequest(booking: ShownBooking, request: OpenRequest) {
  live decision = calls.deciding_on(booking.revision)
  var is_editing = false

  fn withdraw() {
    if await dialog.confirm(
      "Withdraw this request?",
      detail: "The name on your booking will stay as it is.",
      accept: "Withdraw it",
      is_destructive: true,
    ) {
      await Server.bookings.withdraw(booking.id, @decision.seen)
    }
  }

  if @is_editing {
    <RewordForm booking={booking} wording={request.wording} on.close={@is_editing = false}/>
    return
  }
  <div class="card stack">
    <hgroup>
      <h2>"You asked for {passengers.summary(request.names.map(it => it.wanted))}"</h2>
      <p role="status">{next_step(request.stage)}</p>
    </hgroup>
    for name in request.names { <RequestedName booking={booking} name={name}/> }
    <div class="row">
      <button on.click={@is_editing = true}>"Change my request"</button>
      <button class="ghost" on.click={await withdraw()}>"Withdraw"</button>
    </div>
  </div>
}

view RewordForm(booking: ShownBooking, wording: Wording, on.close) {
  var draft = Draft.of(wording)

  <form
    class="card"
    edits={edit @draft}
    key={booking.id}
    on.submit={
      await Server.bookings.reword(booking.id, form)
      on.close()
    }
  >
    <WordingFields party={candidates(booking.party)} wording={edit @draft}/>
    <footer>
      <button class="primary">"Save changes"</button>
      <button type="button" on.click={on.close()}>"Cancel"</button>
    </footer>
  </form>
}

// How the last request ended.
view Answer(booking: ShownBooking) {
  var is_asking = false

  closing = closings.last(booking) else return

  if @is_asking {
    <AskAgainForm booking={booking} on.close={@is_asking = false}/>
    return
  }
  <div class="card stack answer">
    if closing.outcome is :withdrawn {
      <h2>"You withdrew your request"</h2>
    } else if booking.party.size == 1 {
      <h2>
        if closing.outcome is :approved {
          "Your name has been corrected to {wanted_text(closing.names)}"
        } else {
          "We couldn't change the name to {wanted_text(closing.names)}"
        }
      </h2>
    } else {
      <h2>"Your request has been {statuses.outcome_title(closing.outcome).lower_ascii()}"</h2>
      <ul class="list">
        for name in closing.names {
          <li>
            <div>{passengers.change(booking.party, name)}</div>
            <OutcomeStatus outcome={closings.outcome_for(closing, name.passenger)}/>
          </li>
        }
      </ul>
    }
    if not closing.reply.is_blank() { <p class="quoted">{closing.reply}</p> }
    <div class="row">
      <button on.click={@is_asking = true}>"Ask for another correction"</button>
    </div>
  </div>
}

view AskAgainForm(booking: ShownBooking, on.close) {
  var draft = Draft<Wording>.blank().preset((edit new) => if booking.party is [only] {
    new.names.add().set(Named { passenger: only.id, name: only.current_name() })
  })

  <form
    class="card"
    edits={edit @draft}
    key={booking.id}
    on.submit={await Server.bookings.ask_again(booking.id, form)}
  >
    <WordingFields party={candidates(booking.party)} wording={edit @draft}/>
    <footer>
      <button class="primary">"Send request"</button>
      <button type="button" on.click={on.close()}>"Cancel"</button>
    </footer>
  </form>
}
