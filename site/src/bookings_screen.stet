// A traveler's bookings, and the form that adds one.
import editing { Draft }
import icons { Icon }
import router
import ../../share/party { Named }
import ../../src/airlines
import ../../src/bookings { NewBooking }
import ../../src/records { Wording }
import ./layout { Field, Shell }
import ./party_rows { AddedHeading, AddPassenger, Row, RowFields }
import ./passengers
import ./ticket { Ticket }
import ./wording_fields { Candidate, WordingFields }

view BookingsScreen() at "/bookings" in Shell {
  live mine = await Server.bookings.mine()

  <title>"My bookings"</title>
  <header class="reading">
    <h1>"My bookings"</h1>
    <a class="button primary" href="/bookings/new"><Icon name={icons.plus}/>"Correct a name"</a>
  </header>
  <div class="stack reading">
    if @mine.is_empty() {
      <div class="empty">
        <Icon name={icons.tickets_plane}/>
        <p>
          "Does a ticket have your name wrong? Have your booking reference ready, and choose “Correct a name”."
        </p>
      </div>
    }
    for booking in @mine {
      <a class="ticket-link" href="/bookings/{booking.id}">
        <Ticket booking={booking} last_work={booking.last_work}/>
      </a>
    }
  </div>
}

// The form's requested names go by their rows' keys, which don't move when a row is removed.
data Typed { reference: Text, airline_id: Text, party: List<Row>, wording: Wording }

fn Typed.booking(self) -> NewBooking {
  names = @wording.names.map(asked => Named {
    passenger: @party.find_where(row => row.id == asked.passenger)
      else panic("a row's requested name is removed with it"),
    name: asked.name,
  })

  NewBooking {
    reference: @reference,
    airline_id: @airline_id,
    booked: @party.map(row => row.name),
    wording: Wording { ..@wording, names },
  }
}

view NewBookingScreen() at "/bookings/new" in Shell {
  live listing = await Server.airlines.list()
  var draft = Draft<Typed>.blank().preset((edit new) => {
    new.party.add().id.set(0)
    new.wording.names.add().passenger.set(0)
  })

  var rows_made = 1
  live party = @draft.party.map(row => Candidate {
    id: row.id.value() else panic("a row is made with its key"),
    booked: row.name.value(),
    current: row.name.value(),
  })

  fn add_row() {
    @draft.party.add().id.set(@rows_made)
    @rows_made += 1
  }

  fn remove_row(id: Int?) {
    @draft.party.retain(row => row.id.value() != id)
    @draft.wording.names.retain(asked => asked.passenger.value() != id)
  }

  fn send(typed: Typed) -> Text { await Server.bookings.add(typed.booking()) }

  <title>"Correct a name"</title>
  <h1 class="reading">"Correct a name"</h1>
  if @listing.airlines.is_empty() {
    <p class="alert warning reading">
      "The desk hasn't added any airlines yet. Please come back later."
    </p>
    return
  }
  <form
    class="card reading"
    edits={edit @draft}
    key={1}
    on.submit={
      id = await send(form)
      form.reset()
      router.push("/bookings/{id}")
    }
  >
    <h2>"Your booking"</h2>
    <div class="columns">
      <Field
        label="Booking reference"
        placeholder="Such as K7QX2M"
        autocapitalize="characters"
        value={edit @draft.reference}
        required
      />
      <div>
        <label>
          "Airline"
          <select value={edit @draft.airline_id} required>
            <option value="">"Choose one"</option>
            for airline in @listing.airlines {
              <option value={airline.id}>{airline.details.name}</option>
            }
          </select>
        </label>
      </div>
    </div>
    <hgroup>
      <h2>
        if @party.size == 1 { "The name first booked" } else { "The names first booked" }
      </h2>
      <p>
        "Copy everyone on the booking from your first confirmation, mistakes and all. An agent will check it."
      </p>
    </hgroup>
    for place, row in @draft.party {
      whose = if @party.size > 1 { some(passengers.title_at(place)) } else { none }
      if whose is some(title) {
        <AddedHeading whose={title} on.remove={remove_row(row.id.value())}/>
      }
      <RowFields whose={whose} row={edit @draft.party[place]}/>
    }
    <AddPassenger party_size={@party.size} on.add={add_row()}/>
    <WordingFields party={@party} wording={edit @draft.wording}/>
    <footer><button class="primary">"Send request"</button></footer>
  </form>
}
