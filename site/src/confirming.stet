// Confirming the name first booked, which every count on the booking then starts from.
import calls
import editing { Draft }
import widgets/dialog
import ../../share/party { Named, name_for }
import ../../src/airlines
import ../../src/desk { Reservation, Review }
import ../../src/shown { ShownBooking }
import ./comparison { Comparison }
import ./wording_fields { NameFields }

pub view ConfirmForm(booking: ShownBooking, asked: [Named]) {
  live listing = Server.airlines.list()
  var draft = Draft<Reservation>.blank().preset((edit new) => {
    new.set(Reservation {
      party: booking.party.map(it => it.as_booked()),
      airline_id: booking.airline_id,
    })
  })

  <form
    edits={edit @draft}
    key={booking.id}
    on.submit={await Server.desk.confirm(booking.id, form)}
  >
    if name_for(asked, booking.party[0].id) is some(wanted) {
      <Comparison
        booked={@draft.party[0].name.value() else booking.party[0].booked}
        wanted={wanted}
      />
    }
    <hgroup>
      <h3>"Confirm the name first booked"</h3>
      <p>
        "This is what the traveler told us. Look up {booking.reference} in the reservation system, check that it belongs to their email address, and put right anything that differs. All edits will be counted from this name."
      </p>
    </hgroup>
    <NameFields which="Booked" name={edit @draft.party[0].name}/>
    if @listing is some(listing) {
      <label>
        "Airline on the reservation"
        <select value={edit @draft.airline_id}>
          for airline in listing.airlines {
            <option value={airline.id}>{airline.details.name}</option>
          }
        </select>
      </label>
    }
    <footer><button class="primary">"Confirm this name"</button></footer>
  </form>
}

pub view UndoConfirmation(review: Review) {
  live decision = calls.deciding_on(review.basis)

  fn undo() {
    detail = "Do this if the name or the airline was confirmed by mistake. They'll have to be confirmed again."
    if await dialog.confirm("Undo the confirmation?", detail: detail, accept: "Undo it") {
      await Server.desk.undo_confirmation(@decision.seen)
    }
  }

  if review.booking.is_confirmed and review.booking.party.all(it => it.corrected is none) {
    <button class="ghost" on.click={await undo()}>"Undo confirmation"</button>
  }
}
