// One booking on the desk, with all that's needed to decide its request.
import ../../src/desk { Review }
import ../../src/notes
import ./closings
import ./confirming { ConfirmForm, UndoConfirmation }
import ./deciding { Decision }
import ./history { History }
import ./layout { Shell }
import ./notes_card { NotesCard }
import ./passengers
import ./requested_name { RequestedName }
import ./statuses { OutcomeStatus }
import ./ticket { Ticket }
import ./trail { DriftWarning, Trail }

view ReviewScreen(id: Text) at "/desk/{id}" in Shell {
  live review = await Server.desk.review(id)
  live written = await Server.notes.list(id)
  live account = await Server.desk.traveler_account(id)
  live booking = @review.booking

  <title>"Desk: {@booking.reference}"</title>
  <header>
    <hgroup>
      <h1>"Booking {@booking.reference}"</h1>
      // Anyone can choose a name that reads as an address, so that's kept off this line.
      <p>
        "From the account of " <strong>{@account.email}</strong>
        if @account.is_disabled { " " <span class="badge danger">"Account disabled"</span> }
      </p>
    </hgroup>
    if @review.is_supervisor { <UndoConfirmation review={@review}/> }
    if @booking.request is none {
      <a class="button primary" href="/desk">"Back to open requests"</a>
    }
  </header>
  <div class="workbench">
    <div class="stack cards">
      <Ticket booking={@booking} last_work={@review.last_work}/>
      if @account.email.bytes.any(byte => byte >= 128) {
        <p class="alert warning">
          "This account's email address has a letter other than A to Z, so it may only look like the one on the reservation."
        </p>
      }
      for other in @review.other_attempts {
        <p class="alert warning">
          <span>
            "Another account has also entered this reference. "
            <a href="/desk/{other}">"See their request"</a>
          </span>
        </p>
      }
      <Findings review={@review}/>
    </div>
    <div class="stack cards beside">
      <Decision review={@review}/>
      <NotesCard id={id} written={@written} may_write={@review.is_supervisor}/>
    </div>
    <div class="stack cards">
      <Trail booking={@booking}/>
      <History entries={@booking.history} party={@booking.party}/>
    </div>
  </div>
}

view Findings(review: Review) {
  booking = review.booking

  if booking.request is some(request) {
    <div class="card stack findings">
      <h2>"The traveler asks for {passengers.summary(request.names.map(it => it.wanted))}"</h2>
      if not request.wording.message.is_blank() { <p class="quoted">{request.wording.message}</p> }
      if booking.is_confirmed {
        for name in request.names {
          <RequestedName booking={booking} name={name}/>
          <DriftWarning party={booking.party} name={name}/>
        }
        for passenger in booking.party
            if passenger.stated.on_ticket() != passenger.booked.on_ticket() {
          <p class="alert warning">
            if booking.party.size == 1 {
              "The traveler said that it was first booked as {passenger.stated.full()}"
            } else {
              "{passengers.title(booking.party, passenger.id)} was first entered as {passenger.stated.full()}"
            }
            ", which isn't what the desk found."
          </p>
        }
      } else {
        <ConfirmForm
          key={review.basis.party_revision}
          booking={booking}
          asked={request.wording.names}
        />
      }
    </div>
  } else if closings.last(booking) is some(closing) {
    <div class="card stack findings">
      <div class="row">
        <h2>"The last request was for {passengers.summary(closing.names.map(it => it.wanted))}"</h2>
        <span class="end"><OutcomeStatus outcome={closing.outcome}/></span>
      </div>
      for name in closing.names {
        <RequestedName
          booking={booking}
          name={name}
          outcome={closings.outcome_for(closing, name.passenger)}
        />
      }
    </div>
  }
}
