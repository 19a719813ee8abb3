import test_tabs { css, open_tab }
import server/scenarios { becomes_true }
import ./account { join_by_form, sign_in_by_form }
import ./main { play }

test "README.md's example goes from an empty desk to one approved correction"
    with scenarios, test_tabs {
  play(() => {
    (admin, traveler) = (open_tab("/"), open_tab("/", browser: "private"))
    sign_in_by_form(admin, "admin", "a-password")
    admin.click("Airlines")
    admin.click("Add an airline")
    admin.type("Airline's name", "Tern Air")
    admin.click("Save")

    join_by_form(traveler, "john")
    traveler.click("Correct a name")
    traveler.type("Booking reference", "ABC123")
    traveler.type("Airline", "Tern Air")
    for (which, given) in [("Booked", "Jhon"), ("Correct", "John")] {
      traveler.type("{which} given names", given)
      traveler.type("{which} family name", "Smith")
    }

    traveler.type("Date of your next flight", "2027-03-01")
    traveler.click("Send request")

    admin.click("Desk")
    admin.click("John Smith")
    admin.click("Confirm this name")
    expect admin.is_visible("Small spelling fix")
    expect admin.texts(css(".tally")) == ["1 edit, limit 3"]
    admin.click("Approve")
    expect becomes_true(
      15s,
      () => traveler.is_visible("Your name has been corrected to John Smith"),
    )
  })
}
