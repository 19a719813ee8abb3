// One booking on the desk, with all that's needed to decide its request.
import ../../src/desk { Review }
import ../../src/notes
import ./comparison { Comparison, Verdict }
import ./confirming { ConfirmForm, UndoConfirmation }
import ./deciding { Decision }
import ./history { History }
import ./layout { Shell }
import ./notes_card { NotesCard }
import ./ticket { OutcomeStatus, Ticket }
import ./trail { DriftWarning, Trail }

view ReviewScreen(id: Text) at "/desk/{id}" in Shell {
  live review = await Server.desk.review(id)
  live written = await Server.notes.list(id)
  live email = await Server.desk.traveler_email(id)
  live booking = @review.booking

  <title>"Desk: {@booking.reference}"</title>
  <header>
    <hgroup>
      <h1>"Booking {@booking.reference}"</h1>
      // Anyone can choose a name that reads as an address, so that's kept off this line.
      <p>"From the account of " <strong>{@email}</strong></p>
    </hgroup>
    if @review.is_supervisor { <UndoConfirmation review={@review}/> }
    if @booking.request is none {
      <a class="button primary" href="/desk">"Back to open requests"</a>
    }
  </header>
  <div class="workbench">
    <div class="stack cards">
      <Ticket booking={@booking}/>
      if @email.bytes.any(byte => byte >= 128) {
        <p class="alert warning">
          "This account's email address has a letter other than A to Z, so it may only look like the one on the reservation."
        </p>
      }
      for other in @review.other_attempts {
        <p class="alert warning">
          <span>
            "Another account has also entered this reference. "
            <a href="/desk/{other}">"See their request"</a>
          </span>
        </p>
      }
      <Findings review={@review}/>
    </div>
    <div class="stack cards beside">
      <Decision review={@review}/>
      <NotesCard id={id} written={@written} may_write={@review.is_supervisor}/>
    </div>
    <div class="stack cards">
      if @booking.corrected is not none { <Trail booking={@booking}/> }
      <History entries={@booking.history}/>
    </div>
  </div>
}

view Findings(review: Review) {
  booking = review.booking

  if booking.request is some(request) {
    wanted = request.wording.name
    <div class="card stack findings">
      <h2>"The traveler asks for {wanted.full()}"</h2>
      if not request.wording.message.is_blank() { <p class="quoted">{request.wording.message}</p> }
      if request.measure is some(measure) {
        <Comparison booked={booking.booked} wanted={wanted}/>
        <Verdict
          booked={booking.booked}
          wanted={wanted}
          measure={measure}
          airline={booking.airline}
        />
        <DriftWarning booking={booking} wanted={wanted} measure={measure}/>
        if review.stated.on_ticket() != booking.booked.on_ticket() {
          <p class="alert warning">
            "The traveler said that it was first booked as {review.stated.full()}, which isn't what the desk found."
          </p>
        }
      } else {
        <ConfirmForm booking={booking} wanted={wanted}/>
      }
    </div>
  } else if ticket.last_closing(booking) is some(closing) {
    <div class="card stack findings">
      <div class="row">
        <h2>"The last request was for {closing.wanted.full()}"</h2>
        <span class="end"><OutcomeStatus outcome={closing.outcome}/></span>
      </div>
      <Comparison booked={closing.booked} wanted={closing.wanted}/>
      if closing.measure is some(measure) {
        <Verdict
          booked={closing.booked}
          wanted={closing.wanted}
          measure={measure}
          airline={booking.airline}
        />
      }
    </div>
  }
}
