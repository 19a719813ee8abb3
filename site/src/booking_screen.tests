import test_tabs { css }
import server/scenarios { becomes_true }
import ../../src/account { joined }
import ../../src/helpers { Cast }
import ../../src/main { play }

with scenarios, test_tabs

test "a traveler rewords a request, withdraws it and asks again" {
  play(() => {
    cast = Cast()
    tab = cast.ann.open_tab("/bookings/{cast.ask("Jon/Lee", "Joan/Lee")}")
    tab.click("Change my request")
    tab.type("Correct given names", "John")
    tab.click("Save changes")
    expect tab.is_visible("You asked for John Lee") and tab.texts(css(".mark-added")) == ["H"]

    tab.click("Withdraw")
    tab.click("Withdraw it")
    tab.click("Ask for another correction")
    tab.type("Date of your next flight", "2027-03-09")
    tab.click("Send request")
    expect tab.is_visible("The booking already has that name.")
    tab.type("Correct family name", "Lea")
    tab.click("Send request")
    expect tab.texts(css(".happening")) == [
      "Asked for Jon Lea",
      "Withdrew John Lee",
      "Reworded, asking for John Lee",
      "Asked for Joan Lee",
    ]
  })
}

test "the history shows a change of the flight's date" {
  play(() => {
    cast = Cast()
    tab = cast.ann.open_tab("/bookings/{cast.ask("Jon/Lee", "John/Lee")}")
    tab.click("Change my request")
    tab.type("Date of your next flight", "2027-03-02")
    tab.click("Save changes")
    expect tab.texts(css(".timeline .flight"))
      == ["Flying on Mar 2, 2027", "Flying on Mar 20, 2027"]
  })
}

test "a rewording doesn't overwrite one from another device unasked" {
  play(() => {
    cast = Cast()
    id = cast.ask("Jon/Lee", "Joan/Lee")
    tab = cast.ann.open_tab("/bookings/{id}")
    tab.click("Change my request")
    tab.type("Correct given names", "John")
    cast.reword(id, "Jonn/Lee")
    tab.click("Save changes")
    expect tab.has_text(css("form"), "while you were editing")
    expect cast.booking(id).request?.wording.names[0].name.given == "Jonn"
  })
}

test "someone else's link to a booking shows nothing of it" {
  play(() => {
    id = Cast().ask("Jon/Lee", "Joan/Lee")
    expect joined("bo").open_tab("/bookings/{id}").is_visible("We can't find that booking.")
  })
}

test "a second request is shown against the name first booked, as it's typed and once it's sent" {
  play(() => {
    cast = Cast()
    id = cast.confirmed("Jon/Lee", "John/Lee")
    cast.approve(cast.al, id)
    tab = cast.ann.open_tab("/bookings/{id}")
    tab.click("Ask for another correction")
    tab.type("Correct family name", "Lees")
    tab.type("Date of your next flight", "2027-03-09")
    expect tab.texts(css(".mark-added")) == ["H", "S"]
    tab.click("Send request")
    expect tab.texts(css(".mark-added")) == ["H", "S"]
    expect tab.texts(css(".tally")) == ["2 edits, limit 3"]
  })
}

test "a traveler changes who is in a request, and asks again for another passenger" {
  play(() => {
    cast = Cast()
    id = cast.confirmed("Luca/Rosi, Anna/Rosi, Sofia/Rosi", "Luca/Rossi, Anna/Rossi")
    tab = cast.ann.open_tab("/bookings/{id}")
    tab.click("Change my request")
    tab.click("Passenger 1: Luca Rosi")
    tab.click("Passenger 3: Sofia Rosi")
    tab.type("Passenger 3: Correct given names", "Sophia")
    tab.click("Save changes")
    expect tab.texts(css(".whose"))
      == ["Passenger 2: Anna Rosi to Anna Rossi", "Passenger 3: Sofia Rosi to Sophia Rosi"]
    expect tab.texts(css(".tally")) == ["1 edit, limit 3", "2 edits, limit 3"]
    expect cast.booking(id).revision == 2

    cast.approve(cast.al, id)
    tab.reload()
    tab.click("Ask for another correction")
    tab.type("Date of your next flight", "2027-03-09")
    tab.click("Send request")
    expect tab.is_visible("Choose at least one name to correct.")
    tab.click("Passenger 1: Luca Rosi")
    tab.click("Send request")
    expect tab.is_visible("Passenger 1 already has that name.")
    tab.type("Passenger 1: Correct family name", "Rossi")
    tab.click("Send request")
    expect tab.texts(css(".whose")) == ["Passenger 1: Luca Rosi to Luca Rossi"]
  })
}

test "a form that was opened before the party changed keeps each name with its passenger" {
  play(() => {
    cast = Cast()
    id = cast.ask("Bo/Kim, Jhon/Kim, Eva/Kim", ", John/Kim")
    tab = cast.ann.open_tab("/bookings/{id}")
    tab.click("Change my request")
    tab.click("Passenger 1: Bo Kim")
    tab.type("Passenger 1: Correct given names", "Bob")
    tab.type("Passenger 2: Correct given names", "Jon")

    cast.confirm_as(id, ", Jhon/Kim, Ewa/Kim", added: "Mia/Kim")
    expect becomes_true(15s, () => tab.is_visible("Passenger 2: Ewa Kim"))
    expect tab.value("Passenger 1: Correct given names") == "Jon"
    tab.click("Save changes")
    expect tab.has_text(css(".form-error"), "call Bob Kim isn't on this booking")
    tab.click("Leave that name out")
    tab.click("Save changes")
    expect tab.texts(css(".whose")) == ["Passenger 1: Jhon Kim to Jon Kim"]
  })
}

test "the history calls someone who was asked for, and later removed, a former passenger" {
  play(() => {
    cast = Cast()
    id = cast.ask("Bo/Kim, Jhon/Kim", "Bob/Kim")
    cast.reword(id, ", John/Kim")
    cast.confirm_as(id, ", Jhon/Kim")
    tab = cast.ann.open_tab("/bookings/{id}")
    expect tab.texts(css(".detail")) == ["Removed Bo Kim", "Former passenger: Bob Kim"]
    expect tab.texts(css(".timeline li:last-child p"))
      == ["Asked for Bob Kim", "Former passenger: Bob Kim"]
  })
}
