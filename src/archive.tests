import calls { Edit }
import test_tabs { css }
import server/scenarios { becomes_true }
import ./airlines { Airline }
import ./bookings
import ./desk
import ./helpers { Cast, reservation }
import ./main { play }

with scenarios

// Closes one request in each way, and leaves one open.
fn close_three(cast: Cast) {
  cast.approve(cast.al, cast.confirmed("Zoe/Muler", "Zoë/Müller", "FIRST"))
  cast.decline(cast.sue, cast.confirmed("Li/Zhang", "Bo/Zhang", "SECOND"), "No.")
  cast.withdraw(cast.ask("Eva/Ek", "Eve/Ek", "THIRD"))
  _ = cast.ask("Jon/Lee", "John/Lee", "FOURTH")
}

test "closed requests are listed newest first, with the limit that applied then" with test_tabs {
  play(() => {
    cast = Cast()
    close_three(cast)
    cast.set_limit(0)

    tab = cast.al.open_tab("/closed")
    expect tab.texts(css(".row-link")) == ["Eve Ek", "Bo Zhang", "Zoë Müller"]
    expect tab.texts(css(".row-link + small"))[2] == "First booked as Zoe Muler"
    expect tab.texts(css("td .status")) == ["Withdrawn", "Declined", "Approved"]
    expect tab.texts(css(".closer")) == ["by ann", "by sue", "by al"]
    expect tab.texts(css(".tally")) == ["2 edits, limit 3", "1 edit, limit 3"]
  })
}

fn references(cast: Cast, query: Query) -> List<Text> {
  cast.al.send(Server.archive.list(query)).rows.map(row => row.reference)
}

test "they can be searched, filtered and paged, and leave out the reader's own" {
  play(() => {
    cast = Cast()
    close_three(cast)
    own = cast.al.send(Server.bookings.add(cast.new_booking("Al/Lee", "Ali/Lee")))
    cast.al.send(Server.bookings.withdraw(own, calls.Seen.of(1)))
    expect references(cast, Query { sort: "at" }) == ["FIRST", "SECOND", "THIRD"]
    expect references(cast, Query { search: "MULLER tern" }) == ["FIRST"]
    expect references(cast, Query { filter: "outcome:declined" }) == ["SECOND"]
    expect references(cast, Query { page: 2, page_size: 2 }) == ["FIRST"]
  })
}

test "a party's request is one row, found by any of its names or as partly approved"
    with test_tabs {
  play(() => {
    cast = Cast()
    close_three(cast)
    id = cast.confirmed("Luca/Rosi, Anna/Rosi, Sofia/Rosi", "Luca/Rossi, Giulia/Bianchi", "PARTY")
    cast.decide(cast.sue, id, [0], "Giulia is someone else.")
    expect references(cast, Query { search: each("Luca", "Anna", "Giulia") }) == ["PARTY"]
    expect references(cast, Query { filter: "outcome:approved" }) == ["FIRST"]

    tab = cast.al.open_tab("/closed")
    tab.click(css("button", text: "Outcome"))
    tab.click(css("label", text: "Partly approved"))
    expect becomes_true(5s, () => tab.texts(css(".row-link")) == ["Luca Rossi, Giulia Bianchi"])
    expect tab.texts(css(".row-link + small")) == ["2 names · First booked as Luca Rosi, Anna Rosi"]
    expect tab.texts(css("td .status")) == ["Partly approved"]
    expect tab.texts(css("td .badge")) == ["Larger change"]
  })
}

test "a renamed airline is found by its new name, and the history and the limit stay as they were"
    with test_tabs {
  play(() => {
    (cast, auk) = (Cast(), Airline { name: "Auk Airways", limit: 9 })
    auk_id = cast.sue.send(Server.airlines.add(auk))
    id = cast.ask("Jon/Lee", "John/Lee")
    cast.al.send(Server.desk.confirm(id, reservation("Jon/Lee", auk_id)))
    cast.approve(cast.sue, id)
    puffin = Airline { name: "Puffin", limit: 1 }
    _ = cast.sue.send(Server.airlines.update(auk_id, Edit.of(auk, puffin)))

    traveler = cast.ann.open_tab("/bookings/{id}")
    expect traveler.texts(css(".ticket dd")) == ["LEE/JOHN", "Puffin", "Jon Lee", "ABC123"]
    expect traveler.has_text(css(".timeline"), "Airline changed from Tern Air to Auk Airways")
    expect cast.al.open_tab("/closed").texts(css(".tally")) == ["1 edit, limit 9"]
    expect references(cast, Query { search: "puffin" }) == ["ABC123"]
    expect references(cast, Query { search: "sue john" }) == ["ABC123"]
    expect references(cast, Query { search: "auk" }).is_empty()
  })
}
