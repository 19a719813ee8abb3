// The buttons that end a request.
import calls
import icons { Icon }
import widgets/dialog
import widgets/toasts
import ../../share/party { has_larger, wanted_text }
import ../../src/desk { Review }
import ../../src/shown { OpenRequest }
import ./notes_card { HandOver }

// This stays on the screen between requests, so it also notices one that replaces another.
pub view Decision(review: Review) {
  live decision = calls.deciding_on(review.basis)
  var first_revision = review.basis.revision
  var reply = ""

  fn approve(request: OpenRequest) {
    if has_larger(request.names) and not await confirm_larger(request) { return }
    await Server.desk.approve(@decision.seen, @reply)
    finish("Approved {wanted_text(request.names)}.")
  }

  fn decline() {
    await Server.desk.decline(@decision.seen, @reply)
    finish("The request has been declined.")
  }

  fn finish(news: Str) {
    @reply = ""
    toasts.show(news, kind: :success)
  }

  request = review.booking.request else return

  <div class="card stack decision">
    <h2>"Decision"</h2>
    if review.basis.revision != @first_revision {
      <p class="alert warning" role="status">
        "The traveler changed the wording while you had this open. Read it again before you decide."
      </p>
    }
    if review.may_decide {
      <label>
        "Message to the traveler"
        <textarea
          maxlength="1000"
          placeholder="Needed if you decline"
          value={edit @reply}
        ></textarea>
      </label>
      <div class="row">
        if review.booking.is_confirmed {
          <button class="primary" on.click={await approve(request)}>
            <Icon name={icons.check}/>"Approve"
          </button>
        }
        <button on.click={await decline()}><Icon name={icons.x}/>"Decline"</button>
        if not review.is_supervisor { <HandOver id={review.booking.id}/> }
      </div>
    } else {
      <p class="muted">"A supervisor has to decide this request. It's in their queue."</p>
    }
  </div>
}

fn confirm_larger(request: OpenRequest) -> Bool {
  await dialog.confirm(
    "Approve a larger change?",
    detail: "Only do so if you're satisfied that {wanted_text(request.names)} is the person who was first booked.",
    accept: "It's the same traveler",
  )
}
