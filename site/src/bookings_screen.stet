// A traveler's bookings, and the form that adds one.
import editing { Draft }
import icons { Icon }
import router
import ../../src/airlines
import ../../src/bookings { NewBooking }
import ./layout { Field, Shell }
import ./ticket { Ticket }
import ./wording_fields { NameFields, WordingFields }

view BookingsScreen() at "/bookings" in Shell {
  live mine = await Server.bookings.mine()

  <title>"My bookings"</title>
  <header class="reading">
    <h1>"My bookings"</h1>
    <a class="button primary" href="/bookings/new"><Icon name={icons.plus}/>"Correct a name"</a>
  </header>
  <div class="stack reading">
    if @mine.is_empty() {
      <div class="empty">
        <Icon name={icons.tickets_plane}/>
        <p>
          "Does a ticket have your name wrong? Have your booking reference ready, and choose “Correct a name”."
        </p>
      </div>
    }
    for booking in @mine {
      <a class="ticket-link" href="/bookings/{booking.id}"><Ticket booking={booking}/></a>
    }
  </div>
}

view NewBookingScreen() at "/bookings/new" in Shell {
  live listing = await Server.airlines.list()
  var draft = Draft<NewBooking>.blank().preset((edit new) => {
    _ = new.booked.add()
    new.wording.names.add().passenger.set(0)
  })

  <title>"Correct a name"</title>
  <h1 class="reading">"Correct a name"</h1>
  if @listing.airlines.is_empty() {
    <p class="alert warning reading">
      "The desk hasn't added any airlines yet. Please come back later."
    </p>
    return
  }
  <form
    class="card reading"
    edits={edit @draft}
    key={1}
    on.submit={
      id = await Server.bookings.add(form)
      router.push("/bookings/{id}")
    }
  >
    <h2>"Your booking"</h2>
    <div class="columns">
      <Field
        label="Booking reference"
        placeholder="Such as K7QX2M"
        autocapitalize="characters"
        value={edit @draft.reference}
        required
      />
      <div>
        <label>
          "Airline"
          <select value={edit @draft.airline_id} required>
            <option value="">"Choose one"</option>
            for airline in @listing.airlines {
              <option value={airline.id}>{airline.details.name}</option>
            }
          </select>
        </label>
      </div>
    </div>
    <hgroup>
      <h2>"The name first booked"</h2>
      <p>"Copy it from your first confirmation, mistakes and all. An agent will check it."</p>
    </hgroup>
    <NameFields
      which="Booked"
      given={edit @draft.booked[0].given}
      family={edit @draft.booked[0].family}
    />
    <WordingFields booked={@draft.booked[0].value()} wording={edit @draft.wording}/>
    <footer><button class="primary">"Send request"</button></footer>
  </form>
}
