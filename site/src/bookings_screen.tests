import test_tabs { BrowserTab, css }
import server/scenarios { wait }
import ../../src/account { joined }
import ../../src/helpers { Cast }
import ../../src/main { play }

with scenarios, test_tabs

fn filled_form(cast: Cast) -> BrowserTab {
  tab = cast.ann.open_tab("/")
  tab.click("Correct a name")
  tab.type("Booking reference", "k7qx2m")
  tab.type("Airline", "Tern Air")
  tab.type("Booked given names", "Zoey")
  tab.type("Booked family name", "Muler")
  tab.type("Correct given names", "Zoë")
  tab.type("Correct family name", "Müller")
  tab.type("Date of your next flight", "2027-04-02")
  tab
}

test "a traveler sees the letters as they type, and their request is sent once" {
  play(() => {
    tab = filled_form(Cast())
    expect tab.texts(css(".mark-removed")) == ["Y"] and tab.texts(css(".mark-added")) == ["L"]
    tab.set_network(each(:ok, :lost_reply(1)))
    tab.click("Send request")
    wait(45s)
    tab.visit("/bookings")
    expect tab.texts(css(".ticket dd")) == ["MULER/ZOEY", "Tern Air", "Apr 2, 2027", "K7QX2M"]
    expect tab.is_visible("To be confirmed")
  })
}

test "each mistake in the form is explained, and what was typed stays" {
  play(() => {
    tab = filled_form(Cast())
    (field, typed, reason) = each(
      ("Booking reference", "K7", "A reference has 5 to 15 letters and digits."),
      ("Correct given names", "Z0e", "Use the passport's Latin letters, and no more than 60."),
      (
        "Booked given names",
        "Ms Zoey",
        "Leave the title out of Ms Zoey Muler. It isn't part of a name here.",
      ),
      (
        "Date of your next flight",
        "2027-01-05",
        "That date has passed. Enter the date of your next flight.",
      ),
    )
    tab.type(field, typed)
    tab.click("Send request")
    expect tab.is_visible(reason) and tab.value(field) == typed
  })
}

test "my bookings shows each whole party, and how its last request ended" {
  play(() => {
    cast = Cast()
    id = cast.confirmed("Luca/Rosi, Anna/Rosi", "Luca/Rossi")
    cast.withdraw(id)
    cast.ask_again(id, ", Anna/Rossi")
    cast.decline(cast.al, id, "No.")
    cast.undo(id)
    tab = cast.ann.open_tab("/bookings")
    expect tab.texts(css(".passenger dd")) == ["1 ROSI/LUCA", "2 ROSI/ANNA"]
    expect tab.texts(css(".ticket .status")) == ["Declined"]
  })
}

test "a party of one has nothing to tick" {
  play(() => {
    expect filled_form(Cast()).count(css("input[type=checkbox]")) == 0
  })
}

test "a traveler lists a party, and each new name stays with its passenger when a row is removed" {
  play(() => {
    tab = filled_form(Cast())
    for number, given in ["Luca", "Anna", "Sofia"] {
      tab.click("Add a passenger")
      tab.type("Passenger {number + 2}: Booked given names", given)
      tab.type("Passenger {number + 2}: Booked family name", "Rosi")
    }

    tab.click("Passenger 4: Sofia Rosi")
    tab.type("Passenger 4: Correct family name", "Rossi")
    tab.click("Passenger 2: Luca Rosi")
    tab.type("Passenger 2: Correct given names", "Lucas")
    tab.click("Remove Passenger 1")
    expect tab.texts(css(".mark-added")) == ["S", "S"]
    tab.click("Send request")
    expect tab.texts(css(".passenger dd")) == ["1 ROSI/LUCA", "2 ROSI/ANNA", "3 ROSI/SOFIA"]
    expect tab.is_visible("You asked for 2 new names")
    expect tab.texts(css(".whose"))
      == ["Passenger 1: Luca Rosi to Lucas Rosi", "Passenger 3: Sofia Rosi to Sofia Rossi"]
  })
}

test "the form stops offering rows at nine" {
  play(() => {
    tab = filled_form(Cast())
    for _ in 1..9 { tab.click("Add a passenger") }
    expect tab.is_visible("Passenger 9: Booked given names")
      and not tab.is_visible("Add a passenger")
  })
}

test "a new desk tells a traveler that it has no airlines" {
  play(() => {
    tab = joined("ann").open_tab("/")
    expect tab.has_text(css(".empty"), "Does a ticket have your name wrong?")
    tab.click("Correct a name")
    expect tab.has_text(css(".alert"), "hasn't added any airlines")
      and not tab.is_visible("Send request")
  })
}
