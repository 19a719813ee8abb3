import calls { Edit, Seen }
import test_tabs { BrowserTab, css }
import server/scenarios { TestClient, kill, move_clock, start, wait }
import ./account { joined, signed_in }
import ./airlines { Airline }
import ./helpers { Cast, reservation, wording }
import ./main { play }
import ./bookings
import ./people
import ./desk
import ./notes

with scenarios, test_tabs

const no_work = "Not worked on yet"

fn line_at(reader: TestClient, address: Str) -> Text {
  tab = reader.open_tab(address)
  [line] = tab.texts(css(".last-work")) else panic("there's one line at {address}")
  tab.close()
  line
}

// What the traveler reads, which is the same on their booking and in My bookings.
fn travelers_line(traveler: TestClient, id: Str) -> Text {
  line = line_at(traveler, "/bookings/{id}")
  expect line_at(traveler, "/bookings") == line
  line
}

// The cell in the queue's only row, put in the card's words.
fn queues_line(reader: TestClient) -> Text {
  tab = reader.open_tab("/desk")
  cell = tab.texts(css(".last-work > *"))
  tab.close()
  if cell is [by, when] { "Last worked on by {by}, {when}" } else { cell.join("") }
}

// What Ann and the desk both read. So does the queue, if the booking is in it.
fn line(cast: Cast, id: Str) -> Text {
  on_desk = line_at(cast.al, "/desk/{id}")
  expect travelers_line(cast.ann, id) == on_desk
  if cast.booking(id).request is not none { expect queues_line(cast.al) == on_desk }
  on_desk
}

test "the line follows what the desk saves on a booking, through all of its requests" {
  set_time_limit(5m)
  play(() => {
    cast = Cast()
    id = cast.ask("Jon/Lee", "John/Lee")
    wait(1m)
    cast.reword(id, "Joan/Lee")
    wait(1m)
    expect line_at(cast.al, "/desk/{id}") == no_work
    wait(1m)
    cast.set_limit(2)
    expect line(cast, id) == no_work

    wait(1m)
    cast.confirm(id)
    wait(2h)
    expect line(cast, id) == "Last worked on by al, 2 hours ago"
    cast.reword(id, "John/Lee")
    expect line(cast, id) == "Last worked on by al, 2 hours ago"
    wait(1m)
    cast.undo(id)
    wait(5m)
    expect line(cast, id) == "Last worked on by sue, 5 minutes ago"

    cast.confirm(id)
    wait(10m)
    cast.decline(cast.al, id, "No.")
    wait(3m)
    expect line(cast, id) == "Last worked on by al, 3 minutes ago"
    decided = cast.booking(id).history.last()?.at
    wait(24h)
    cast.ask_again(id, "John/Lee")
    wait(1m)
    cast.withdraw(id)
    wait(1m)
    cast.ask_again(id, "John/Lee")
    expect line(cast, id) == "Last worked on by al, 1 day ago"
    expect cast.booking(id).last_work?.at == decided
  })
}

test "a handover is work, and so are a change of airline and a partial approval" {
  play(() => {
    cast = Cast()
    auk = cast.sue.send(Server.airlines.add(Airline { name: "Auk Airways", limit: 1 }))
    id = cast.ask("Jon/Lee, Eva/Lee", "John/Lee, Eve/Lee")
    cast.sue.send(Server.desk.confirm(id, reservation("Jon/Lee, Eva/Lee", auk)))
    wait(2m)
    expect line(cast, id) == "Last worked on by sue, 2 minutes ago"
    cast.al.send(Server.notes.refer(id, "His sister?"))
    wait(3m)
    expect line(cast, id) == "Last worked on by al, 3 minutes ago"
    cast.decide(cast.sue, id, [0], "Just one.")
    wait(4m)
    expect line(cast, id) == "Last worked on by sue, 4 minutes ago"
  })
}

test "a note is work on the desk's card, but its traveler's doesn't show it, even to an admin" {
  set_time_limit(5m)
  play(() => {
    (cast, owner) = (Cast(), signed_in(each("ann", "admin")))
    id = owner.send(Server.bookings.add(cast.new_booking("Jon/Lee", "John/Lee")))
    cast.sue.send(Server.notes.add(id, "Keep an eye on this one."))
    wait(2m)
    expect line_at(cast.al, "/desk/{id}") == "Last worked on by sue, 2 minutes ago"
    expect queues_line(cast.al) == "Last worked on by sue, 2 minutes ago"
    expect travelers_line(owner, id) == no_work

    cast.confirm(id)
    wait(3m)
    expect line_at(cast.al, "/desk/{id}") == "Last worked on by al, 3 minutes ago"
    cast.sue.send(Server.notes.add(id, "The birth dates differ."))
    wait(4m)
    expect line_at(cast.al, "/desk/{id}") == "Last worked on by sue, 4 minutes ago"
    expect travelers_line(owner, id) == "Last worked on by al, 7 minutes ago"
  })
}

test "what staff do with a booking of their own isn't work" {
  play(() => {
    cast = Cast()
    id = cast.sue.send(Server.bookings.add(cast.new_booking("Su/Lee", "Sue/Lee")))
    wait(1m)
    cast.confirm(id)
    wait(1m)
    _ = cast.sue.send(Server.bookings.reword(id, Edit.of(wording("Sue/Lee"), wording("Sun/Lee"))))
    wait(1m)
    cast.sue.send(Server.bookings.withdraw(id, Seen.of(2)))
    expect travelers_line(cast.sue, id) == "Last worked on by al, 2 minutes ago"
    expect line_at(cast.al, "/desk/{id}") == "Last worked on by al, 2 minutes ago"
  })
}

test "an admin can't change their own booking's line through its author's account" {
  play(() => {
    (cast, admin) = (Cast(), signed_in("admin"))
    id = admin.send(Server.bookings.add(cast.new_booking("Jon/Lee", "John/Lee")))
    cast.confirm(id)
    wait(1h)
    al = admin.send(Server.people.list()).first_where(it => it.name == "al") else never
    admin.send(Server.people.set_role(al.id, :traveler))
    admin.send(Server.people.set_disabled(al.id, each(false, true)))
    expect admin.send(Server.people.invite("Bo", al.email, :traveler)) fails _
    expect admin.send(Server.people.withdraw(al.id)) fails _
    expect travelers_line(admin, id) == "Last worked on by al, 1 hour ago"
  })
}

test "work on one account's entry of a reference doesn't show on another's" {
  play(() => {
    (cast, bo) = (Cast(), joined("bo"))
    id = cast.ask("Jon/Lee", "John/Lee")
    cast.decline(cast.al, id, "We can't find it.")
    wait(2m)
    other_id = bo.send(Server.bookings.add(cast.new_booking("Jon/Lee", "John/Lee")))
    expect travelers_line(bo, other_id) == no_work
    expect line_at(cast.al, "/desk/{other_id}") == no_work and queues_line(cast.al) == no_work
    expect line(cast, id) == "Last worked on by al, 2 minutes ago"

    cast.decline(cast.sue, other_id, "Nor can I.")
    cast.sue.send(Server.notes.add(other_id, "It's the second try."))
    expect line(cast, id) == "Last worked on by al, 2 minutes ago"
  })
}

test "the latest work goes by its time, even after the clock is set back and a restart" {
  play(() => {
    cast = Cast()
    id = cast.ask("Jon/Lee", "John/Lee")
    wait(1h)
    cast.confirm(id)
    move_clock(-30m)
    cast.undo(id)
    cast.sue.send(Server.notes.add(id, "It was the wrong reservation."))
    kill()
    start([])
    booking = cast.booking(id)
    expect booking.history[2].at < booking.history[1].at
    expect booking.last_work == Work { at: booking.history[1].at, by: "al" }
    expect cast.al.send(Server.desk.review(id)).last_work == booking.last_work
  })
}
