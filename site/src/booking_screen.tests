import test_tabs { css }
import server/scenarios
import ../../src/account { joined }
import ../../src/helpers { Cast }
import ../../src/main { play }

with scenarios, test_tabs

test "a traveler rewords a request, withdraws it and asks again" {
  play(() => {
    cast = Cast()
    tab = cast.ann.open_tab("/bookings/{cast.ask("Jon/Lee", "Joan/Lee")}")
    tab.click("Change my request")
    tab.type("Correct given names", "John")
    tab.click("Save changes")
    expect tab.is_visible("You asked for John Lee") and tab.texts(css(".mark-added")) == ["H"]

    tab.click("Withdraw")
    tab.click("Withdraw it")
    tab.click("Ask for another correction")
    tab.type("Date of your next flight", "2027-03-09")
    tab.click("Send request")
    expect tab.is_visible("The booking already has that name.")
    tab.type("Correct family name", "Lea")
    tab.click("Send request")
    expect tab.texts(css(".happening")) == [
      "Asked for Jon Lea",
      "Withdrew John Lee",
      "Reworded, asking for John Lee",
      "Asked for Joan Lee",
    ]
  })
}

test "the history shows a change of the flight's date" {
  play(() => {
    cast = Cast()
    tab = cast.ann.open_tab("/bookings/{cast.ask("Jon/Lee", "John/Lee")}")
    tab.click("Change my request")
    tab.type("Date of your next flight", "2027-03-02")
    tab.click("Save changes")
    expect tab.texts(css(".timeline .flight"))
      == ["Flying on Mar 2, 2027", "Flying on Mar 20, 2027"]
  })
}

test "a rewording doesn't overwrite one from another device unasked" {
  play(() => {
    cast = Cast()
    id = cast.ask("Jon/Lee", "Joan/Lee")
    tab = cast.ann.open_tab("/bookings/{id}")
    tab.click("Change my request")
    tab.type("Correct given names", "John")
    cast.reword(id, "Jonn/Lee")
    tab.click("Save changes")
    expect tab.has_text(css("form"), "while you were editing")
    expect cast.booking(id).request?.wording.names[0].name.given == "Jonn"
  })
}

test "someone else's link to a booking shows nothing of it" {
  play(() => {
    id = Cast().ask("Jon/Lee", "Joan/Lee")
    expect joined("bo").open_tab("/bookings/{id}").is_visible("We can't find that booking.")
  })
}

test "a second request is shown against the name first booked, as it's typed and once it's sent" {
  play(() => {
    cast = Cast()
    id = cast.confirmed("Jon/Lee", "John/Lee")
    cast.approve(cast.al, id)
    tab = cast.ann.open_tab("/bookings/{id}")
    tab.click("Ask for another correction")
    tab.type("Correct family name", "Lees")
    tab.type("Date of your next flight", "2027-03-09")
    expect tab.texts(css(".mark-added")) == ["H", "S"]
    tab.click("Send request")
    expect tab.texts(css(".mark-added")) == ["H", "S"]
    expect tab.texts(css(".tally")) == ["2 edits, limit 3"]
  })
}
