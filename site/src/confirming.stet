// Confirming the party as first booked, which every count on the booking then starts from.
import calls
import editing { Draft }
import widgets/dialog
import ../../share/names { Name }
import ../../share/party { Named, Passenger, name_for }
import ../../src/airlines
import ../../src/desk { Found, Reservation, Review }
import ../../src/shown { ShownBooking }
import ./comparison { Comparison }
import ./name_fields { NameFields }
import ./party_rows { AddedHeading, AddPassenger, Row, RowFields }
import ./passengers

// A Reservation, with a key for each added row, since those can be removed again.
data TypedReservation { listed: List<Found>, added: List<Row>, airline_id: Text }

// Draw this with a key that changes when someone joins or leaves, so that it starts afresh.
pub view ConfirmForm(booking: ShownBooking, asked: [Named]) {
  live listing = Server.airlines.list()
  var draft = Draft<TypedReservation>.blank().preset((edit new) => {
    listed = booking.party.map(it => Found { passenger: it.id, name: it.booked })
    new.set(TypedReservation { listed, added: [], airline_id: booking.airline_id })
  })

  var rows_made = 0
  live is_alone = booking.party.size + @draft.added.size == 1

  fn confirm(typed: TypedReservation) {
    TypedReservation { listed, added, airline_id } = typed
    found = Reservation { listed, added: added.map(it => it.name), airline_id }
    await Server.desk.confirm(booking.id, found)
  }

  fn add_row() {
    @draft.added.add().id.set(@rows_made)
    @rows_made += 1
  }

  <form
    edits={edit @draft}
    key={booking.id}
    on.submit={
      await confirm(form)
      form.reset()
    }
  >
    <hgroup>
      <h3>
        if @is_alone {
          "Confirm the name first booked"
        } else {
          "Confirm the party as first booked"
        }
      </h3>
      <p>
        "This is what the traveler told us. Look up {booking.reference} in the reservation system, check that it belongs to their email address, and put right anything that differs. Each passenger's edits will be counted from the name that you confirm."
      </p>
    </hgroup>
    for place, passenger in booking.party {
      <ListedFields
        passenger={passenger}
        whose={if @is_alone { none } else { passengers.title_at(place) }}
        wanted={name_for(asked, passenger.id)}
        found={edit @draft.listed[place]}
      />
    }
    for i, added in @draft.added {
      whose = passengers.title_at(booking.party.size + i)
      <AddedHeading whose={whose} on.remove={_ = @draft.added.remove(i)}/>
      <RowFields whose={whose} row={edit @draft.added[i]}/>
    }
    <AddPassenger
      party_size={@draft.listed.count(it => it.name.is_on()) + @draft.added.size}
      on.add={add_row()}
    />
    if @listing is some(listing) {
      <label>
        "Airline on the reservation"
        <select value={edit @draft.airline_id}>
          for airline in listing.airlines {
            <option value={airline.id}>{airline.details.name}</option>
          }
        </select>
      </label>
    }
    <footer>
      <button class="primary">
        if @is_alone { "Confirm this name" } else { "Confirm this party" }
      </button>
    </footer>
  </form>
}

view ListedFields(passenger: Passenger, whose: Text?, wanted: Name?, edit found: Draft<Found>) {
  if whose is some(title) { <h3 class="whose">{title}</h3> }

  // The traveler may put someone in the request after the agent has taken them out.
  if wanted is none or not @found.name.is_on() {
    <label>
      <input type="checkbox" checked={edit @found.name}/>
      "{passenger.stated.full()} is on the reservation"
    </label>
  }
  if @found.name.is_on() {
    if wanted is some(name) {
      <Comparison booked={@found.name.value() else passenger.booked} wanted={name}/>
    }
    <NameFields
      which="Booked"
      whose={whose}
      given={edit @found.name.given}
      family={edit @found.name.family}
    />
  }
}

pub view UndoConfirmation(review: Review) {
  live decision = calls.deciding_on(review.basis)

  fn undo() {
    detail = "Do this if a name or the airline was confirmed by mistake. They'll have to be confirmed again. Anyone who was added or removed stays so."
    if await dialog.confirm("Undo the confirmation?", detail: detail, accept: "Undo it") {
      await Server.desk.undo_confirmation(@decision.seen)
    }
  }

  if review.booking.is_confirmed and review.booking.party.all(it => it.corrected is none) {
    <button class="ghost" on.click={await undo()}>"Undo confirmation"</button>
  }
}
