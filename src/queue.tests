import test_tabs { BrowserTab, css, open_blank_tab }
import tzdata
import server/scenarios { becomes_true, wait }
import ./account { joined, signed_in }
import ./bookings { NewBooking }
import ./helpers { Cast, wording }
import ./main { play }
import ./notes
import ./people { invited }

with scenarios, test_tabs

fn flying(cast: Cast, booked: Str, wanted: Str, day: Int) -> Text {
  booking = cast.new_booking(booked, wanted, "MARCH{day}")
  departs = "2027-03-{day.zero_pad(2)}"
  cast.ann.send(Server.bookings.add(NewBooking { ..booking, wording: wording(wanted, departs) }))
}

fn queue_in(cast: Cast, zone: Str) -> BrowserTab {
  cast.al.open_tab("/account", browser: zone).close()  // That signs the browser in.
  tab = open_blank_tab(browser: zone)
  tab.set_time_zone(zone)
  tab.visit("/desk")
  tab
}

test "the queue has the open requests by flight, each with its label and in its pile" {
  play(() => {
    cast = Cast()
    cast.confirm(flying(cast, "Ann/Lee", "Ann May/Lee", 20))
    cast.confirm(flying(cast, "Li/Zhang", "Bo/Zhang", 3))
    _ = flying(cast, "Chen/Wei", "Wei/Chen", 1)
    cast.confirm(flying(cast, "Jon/Berg", "John/Berg", 2))
    cast.withdraw(flying(cast, "Eva/Ek", "Eve/Ek", 4))
    wait(28h)

    tab = cast.al.open_tab("/")
    expect tab.texts(css(".row-link")) == ["Wei Chen", "John Berg", "Bo Zhang", "Ann May Lee"]
    expect tab.texts(css(".departure")) == ["Departed", "Today", "Tomorrow", "Mar 20, 2027"]
    expect tab.texts(css(".two-lines .badge"))
      == ["Small spelling fix", "Larger change", "Added middle name"]
    expect tab.texts(css(".tally"))
      == ["1 edit, limit 3", "2 edits, limit 3", "No letters respelled"]
    expect tab.texts(css("[role=tab] .badge")) == ["4", "1", "2", "1"]
    tab.click("For a supervisor 1")
    expect tab.texts(css(".row-link")) == ["Bo Zhang"]
    tab.click("Bo Zhang")
    expect tab.has_text(css(".verdict"), "it rewrites more than half of a name")
  })
}

test "a flight has only departed once its day is over everywhere, and is urgent until then" {
  play(() => {
    cast = Cast()
    wait(16h)  // It's 01:00 UTC on March 2.
    _ = flying(cast, "Jon/Berg", "John/Berg", 1)
    (zone, at_first) = each(("UTC", "Mar 1, 2027"), ("America/Los_Angeles", "Today"))
    early = queue_in(cast, zone)
    expect early.texts(css(".departure .badge.danger")) == [at_first]
    early.close()

    wait(10h + 59m)
    tab = queue_in(cast, zone)
    expect tab.texts(css(".departure .badge.danger")) == ["Mar 1, 2027"]
    wait(2m)
    expect tab.texts(css(".departure")) == ["Departed"] and tab.count(css(".departure .badge")) == 0
  })
}

test "a request whose flight has departed can be decided, but not reworded for that day" {
  play(() => {
    cast = Cast()
    id = flying(cast, "Jon/Lee", "John/Lee", 1)
    wait(27h + 1m)  // It's 12:01 UTC on March 2.
    tab = cast.al.open_tab("/desk")
    expect tab.is_visible("Departed") and tab.is_visible("Not measured")

    traveler = cast.ann.open_tab("/bookings/{id}")
    traveler.click("Change my request")
    traveler.type("Anything we should know? (optional)", "Please hurry.")
    traveler.click("Save changes")
    expect traveler.is_visible("That date has passed. Enter the date of your next flight.")

    cast.confirm(id)
    cast.approve(cast.al, id)
    expect cast.corrected(id)?.full() == "John Lee"
  })
}

table Desk     | zone: Str {
  baker_island | "Etc/GMT+12"
  los_angeles  | "America/Los_Angeles"
  london       | "Europe/London"
  kathmandu    | "Asia/Kathmandu"
  kiritimati   | "Pacific/Kiritimati"
}

type Hours = Int where 0 <= it <= 60

// The day of March that it is there, or 0 while it's still February.
fn Desk.day(self) -> Int {
  today = (tzdata.load(@zone) else panic("no such zone")).to_local(Clock.now()).date
  if today.month == 3 { today.day } else { 0 }
}

test "at any desk and any hour, a flight has departed just when it's too late to ask about it" (
  desk: Desk,
  hours: Hours,
) {
  set_time_limit(5m)
  play(() => {
    cast = Cast()
    for day in 1..=3 { _ = flying(cast, "Jon/Berg", "John/Berg", day) }
    wait(1h * hours)
    tab = queue_in(cast, desk.zone)
    (earliest, here) = (Desk.baker_island.day(), desk.day())
    expect tab.texts(css(".departure")).map(it => it == "Departed")
      == [1, 2, 3].map(day => day < earliest)
    expect tab.count(css(".departure .danger")) == [1, 2, 3].count(day => earliest <= day <= here)

    bo = joined("bo")
    for day in 1..=3 {
      booking = NewBooking {
        ..cast.new_booking("Bo/Ek", "Bob/Ek", "OTHER{day}"),
        wording: wording("Bob/Ek", "2027-03-0{day}"),
      }

      expect (bo.send(Server.bookings.add(booking)) fails _) == (day < earliest)
    }
  })
}

test "the queue opens by flight, and can be sorted by the last work, with none as the oldest" {
  play(() => {
    cast = Cast()
    c = flying(cast, "Cy/Lee", "Cyd/Lee", 12)
    _ = flying(cast, "Bo/Lee", "Bob/Lee", 11)
    a = flying(cast, "Ad/Lee", "Ada/Lee", 10)
    cast.confirm(c)
    wait(1m)
    cast.confirm(a)
    wait(1m)
    cast.sue.send(Server.notes.add(c, "Call the airline."))
    wait(1m)

    tab = cast.al.open_tab("/desk")
    expect tab.texts(css(".row-link")) == ["Ada Lee", "Bob Lee", "Cyd Lee"]
    tab.click("Last worked on")
    expect tab.texts(css(".row-link")) == ["Bob Lee", "Ada Lee", "Cyd Lee"]
    expect tab.texts(css(".last-work > *"))
      == ["Not worked on yet", "al", "2 minutes ago", "sue", "1 minute ago"]
    tab.click("Last worked on")
    expect tab.texts(css(".row-link")) == ["Cyd Lee", "Ada Lee", "Bob Lee"]
  })
}

test "on a phone, the last work pushes nothing off the screen, even with a long name" {
  play(() => {
    cast = Cast()
    id = cast.confirmed("Christopher/Featherstone", "Christopher/Featherston")
    author = "w".repeat(60)
    invited(author, :supervisor).0.send(Server.notes.add(id, "Call the airline."))

    tab = cast.al.open_tab("/desk")
    tab.resize(360, 800)
    for shown in [author, "ABC123", "Small spelling fix", "With an agent", "Mar 20, 2027"] {
      box = tab.bounding_box(css("td", showing: shown))
      expect box.x >= 0.0 and box.x + box.width <= 360.0
    }

    expect not tab.overflows_horizontally(css("html, td"))
  })
}

test "a supervisor's own request is only in their colleagues' queues" {
  play(() => {
    cast = Cast()
    _ = cast.sue.send(Server.bookings.add(cast.new_booking("Su/Lee", "Sue/Lee")))
    expect cast.sue.open_tab("/desk").is_visible("Nobody is waiting here.")
    expect cast.al.open_tab("/desk").is_visible("Sue Lee")
    expect cast.ann.open_tab("/desk").is_visible("This is only for the desk's staff.")
  })
}

test "a new desk leads its admin to the airlines" {
  play(() => {
    tab = signed_in("admin").open_tab("/")
    tab.click("adds an airline")
    expect tab.is_visible("Add an airline")
  })
}

test "a second request is listed beside the name first booked, and flagged" {
  play(() => {
    cast = Cast()
    id = cast.confirmed("Jon/Lee", "John/Lee")
    cast.approve(cast.al, id)
    cast.ask_again(id, "John/Lea")
    tab = cast.al.open_tab("/desk")
    expect tab.texts(css(".row-link + small")) == ["First booked as Jon Lee · corrected before"]
  })
}

test "a family's request is one row, which any of its names finds, and an agent approves it all" {
  play(() => {
    cast = Cast()
    id = cast.confirmed(
      "Luca/Rosi, Anna/Rosi, Pietro/Rosi, Sofia/Rosi",
      "Luca/Rossi, Anna/Rossi, Pietro/Rossi, Sofia/Rossi",
    )
    _ = cast.confirmed("Jon/Lee, Eva/Lee, Li/Lee", "John/Lee, Eve/Lee, Bo/Lee", "OTHER1")
    expect cast.booking(id).revision == 1

    tab = cast.al.open_tab("/desk")
    expect tab.texts(css(".row-link + small strong")) == ["4 names", "3 names"]
    expect tab.texts(css(".two-lines .badge")) == ["Small spelling fix", "Larger change"]
    expect tab.is_visible("1 of 3 names")
    expect tab.texts(css("[role=tab] .badge")) == ["2", "0", "1", "1"]
    tab.type(css("input[type=search]"), "Eva")
    expect becomes_true(5s, () => tab.texts(css(".row-link")) == ["John Lee, Eve Lee, Bo Lee"])
    tab.type(css("input[type=search]"), "Sofia")
    wanted = "Luca Rossi, Anna Rossi, Pietro Rossi, Sofia Rossi"
    expect becomes_true(5s, () => tab.texts(css(".row-link")) == [wanted])

    tab.click(wanted)
    expect tab.texts(css(".tally")) == List.filled(4, "1 edit, limit 3")
    tab.click("Approve all")
    expect tab.is_visible("Approved 4 new names.")
    expect cast.party(id).map(it => it.full()).join(", ") == wanted
  })
}
