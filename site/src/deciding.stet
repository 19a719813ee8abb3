// The buttons that end a request.
import calls
import icons { Icon }
import widgets/dialog
import widgets/toasts
import ../../share/party { Requested, has_larger, wanted_text }
import ../../src/desk { Review }
import ../../src/shown { OpenRequest }
import ./notes_card { HandOver }
import ./passengers

// This stays on the screen between requests, so it also notices one that replaces another.
pub view Decision(review: Review) {
  live decision = calls.deciding_on(review.basis)
  var first_revision = review.basis.revision
  var reply = ""

  var unticked = List<Int>()  // the passengers whose names are to be declined

  fn decide(request: OpenRequest, approved: [Requested]) {
    if has_larger(approved) and not await confirm_larger(approved) { return }
    await Server.desk.decide(@decision.seen, approved.map(it => it.passenger), @reply)
    @reply = ""
    @unticked = []
    toasts.show(news(approved, request.names.size), kind: :success)
  }

  fn tick(passenger: Int, is_ticked: Bool) {
    @unticked.retain(it => it != passenger)
    if not is_ticked { @unticked.push(passenger) }
  }

  request = review.booking.request else return
  is_single = request.names.size == 1
  ticked = request.names.filter(it => is_single or not @unticked.has(it.passenger))

  <div class="card stack decision">
    <h2>"Decision"</h2>
    if review.basis.revision != @first_revision {
      <p class="alert warning" role="status">
        "The traveler changed the wording while you had this open. Read it again before you decide."
      </p>
    }
    if review.has_supervisor_refusal {
      <p class="alert warning">
        "A supervisor has declined a name on this booking, so only supervisors decide its requests."
      </p>
    }
    if review.may_decide {
      if review.booking.is_confirmed and not is_single {
        <fieldset>
          <legend>"Untick any name that you decline"</legend>
          for name in request.names {
            <label>
              <input
                type="checkbox"
                checked={not @unticked.has(name.passenger)}
                on.change={tick(name.passenger, checked)}
              />
              "{passengers.title(review.booking.party, name.passenger)}: {name.wanted.full()}"
            </label>
          }
        </fieldset>
      }
      <label>
        "Message to the traveler"
        <textarea
          maxlength="1000"
          placeholder="Needed if you decline"
          value={edit @reply}
        ></textarea>
      </label>
      <div class="row">
        if review.booking.is_confirmed {
          <button
            class="primary"
            disabled={ticked.is_empty()}
            on.click={await decide(request, ticked)}
          >
            <Icon name={icons.check}/>{approval_label(ticked.size, request.names.size)}
          </button>
        }
        <button on.click={await decide(request, [])}>
          <Icon name={icons.x}/>
          if is_single { "Decline" } else { "Decline all" }
        </button>
        if not review.is_supervisor { <HandOver id={review.booking.id}/> }
      </div>
    } else {
      <p class="muted">"A supervisor has to decide this request. It's in their queue."</p>

      // Unlike a label, a handover outlasts this request if any name is declined.
      if not review.basis.is_referred { <div class="row"><HandOver id={review.booking.id}/></div> }
    }
  </div>
}

fn approval_label(approved: Size, asked: Size) -> Text {
  if asked == 1 { return "Approve" }
  if approved == asked { "Approve all" } else { "Approve {approved}, decline {asked - approved}" }
}

fn news(approved: [Requested], asked: Size) -> Text {
  if approved.is_empty() { return "The request has been declined." }
  rest = if approved.size < asked { ", and declined the rest" } else { "" }
  "Approved {passengers.summary(approved.map(it => it.wanted))}{rest}."
}

fn confirm_larger(approved: [Requested]) -> Bool {
  larger = approved.filter(it => it.measure?.label == :larger)
  who = if larger.size == 1 { wanted_text(larger) } else { "each of {wanted_text(larger)}" }
  await dialog.confirm(
    "Approve a larger change?",
    detail: "Only do so if you're satisfied that {who} is the person who was first booked.",
    accept: "It's the same traveler",
  )
}
