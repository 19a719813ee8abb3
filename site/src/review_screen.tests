import test_tabs { css }
import server/scenarios { becomes_true, wait }
import ../../src/helpers { Cast, names_of }
import ../../src/main { play }

with scenarios, test_tabs

test "an agent confirms and approves a spelling fix, and the traveler sees it happen" {
  play(() => {
    cast = Cast()
    id = cast.ask("Jhon/Smith", "John/Smith")
    (traveler, tab) = (cast.ann.open_tab("/bookings/{id}"), cast.al.open_tab("/desk/{id}"))
    expect not tab.is_visible("Approve") and tab.count(css(".verdict")) == 0
    tab.type("Booked family name", "Smyth")
    tab.click("Confirm this name")
    expect tab.is_visible("Small spelling fix") and tab.texts(css(".tally")) == ["2 edits, limit 3"]
    expect (tab.count(css(".pips i")), tab.count(css(".pips .used"))) == (3, 2)
    expect tab.texts(css(".edits li")) == ["H and O swapped", "Y becomes I"]
    expect tab.has_text(css(".findings"), "said that it was first booked as Jhon Smith")

    tab.set_network(each(:ok, :lost_reply(1)))
    tab.click("Approve")
    wait(45s)
    expect traveler.is_visible("Your name has been corrected to John Smith")
    expect traveler.texts(css(".ticket dd")) == ["SMITH/JOHN", "Tern Air", "Jhon Smyth", "ABC123"]
    expect tab.texts(css(".happening"))
      == ["Approved John Smith", "Confirmed as first booked: Jhon Smyth", "Asked for John Smith"]
  })
}

test "corrections that add up are called out, and only a supervisor gets the buttons" {
  play(() => {
    cast = Cast()
    id = cast.confirmed("Maria/Larsen", "Marie/Larsen")
    cast.decline(cast.al, id, "No.")
    cast.ask_again(id, "Mario/Larson")
    cast.approve(cast.al, id)
    cast.ask_again(id, "Marco/Carson")
    agent = cast.al.open_tab("/desk/{id}")
    expect agent.is_visible("Larger change") and not agent.is_visible("Approve")
    expect agent.has_text(css(".drift"), "Mario Larson, but it's 4 edits from Maria Larsen")
    expect agent.texts(css(".mark-replaced")).join("") == "ICAOLCEO"
    expect agent.count(css(".verdict .over")) == 1
    expect agent.texts(css(".trail strong")) == ["Maria Larsen", "Mario Larson", "Marco Carson"]
    expect agent.texts(css(".trail .tally")) == ["2 edits, limit 3", "4 edits, limit 3"]

    supervisor = cast.sue.open_tab("/desk/{id}")
    expect not supervisor.is_visible("Undo confirmation")
    supervisor.click("Approve")
    supervisor.click("It's the same traveler")
    expect supervisor.is_visible("CARSON/MARCO")
    expect supervisor.texts(css(".measured"))[0]
      == "Larger change, 4 edits from the name first booked"
  })
}

test "corrections that add up to another first name are called out, even within the limit" {
  play(() => {
    cast = Cast()
    id = cast.confirmed("Jan James/Smith", "Jon James/Smith")
    cast.approve(cast.al, id)
    cast.ask_again(id, "Ron James/Smith")
    tab = cast.al.open_tab("/desk/{id}")
    expect tab.is_visible("Larger change") and not tab.is_visible("Approve")
    expect tab.texts(css(".verdict .tally")) == ["2 edits, limit 3"]
    expect tab.has_text(css(".drift"), "Jon James Smith, but it's 2 edits from Jan James Smith")
  })
}

test "the desk and the traveler are told why a change within the limit is larger" {
  play(() => {
    (booked, wanted, why) = each(
      ("Tim James/Smith", "Bob James/Smith", "it rewrites more than half of a name"),
      ("John/Smith", "John/Smith Jr", "it adds or drops a name"),
      ("AJ/Smith", "A. J./Smith", "it changes too much spacing or punctuation for so short a name"),
    )

    cast = Cast()
    id = cast.confirmed(booked, wanted)
    for tab in [cast.al.open_tab("/desk/{id}"), cast.ann.open_tab("/bookings/{id}")] {
      expect tab.is_visible("Larger change") and tab.texts(css(".tally")) == ["3 edits, limit 3"]
      expect tab.texts(css(".verdict p")) == ["This is within the limit, but {why}."]
    }
  })
}

test "Approve is stopped once if a new wording has just appeared on the screen" {
  play(() => {
    cast = Cast()
    id = cast.confirmed("Jon/Lee", "John/Lee")
    tab = cast.al.open_tab("/desk/{id}")
    if each(true, false) {
      cast.reword(id, "Joan/Lee")
    } else {
      cast.withdraw(id)
      expect becomes_true(15s, () => not tab.is_visible("Approve"))
      cast.ask_again(id, "Joan/Lee")
    }

    expect becomes_true(15s, () => tab.is_visible("The traveler asks for Joan Lee"))
    tab.click("Approve")
    expect cast.corrected(id) is none
    expect tab.has_text(css(".decision"), "The traveler changed the wording")
    tab.click("Approve")
    expect tab.is_visible("LEE/JOAN")
  })
}

test "an approval that a new wording overtakes is refused, and the agent is told why" {
  play(() => {
    cast = Cast()
    id = cast.confirmed("Jon/Lee", "John/Lee")
    tab = cast.al.open_tab("/desk/{id}")
    tab.set_network(:late_request(2s))
    tab.click("Approve")
    cast.reword(id, "Joan/Lee")
    expect becomes_true(
      15s,
      () => tab.has_text(css("body"), "has changed the wording since you saw it"),
    )
    expect cast.corrected(id) is none
  })
}

test "a supervisor undoes a confirmation and declines, and the traveler reads why" {
  play(() => {
    cast = Cast()
    id = cast.confirmed("Wei/Chen", "Chen/Wei")
    tab = cast.sue.open_tab("/desk/{id}")
    expect tab.is_visible("Swapped name order") and tab.is_visible("No letters respelled")
    tab.click("Undo confirmation")
    tab.click("Undo it")
    expect tab.is_visible("Confirm this name")
    tab.click("Decline")
    expect tab.has_text(css("body"), "Tell the traveler why it's declined.")
    tab.type("Message to the traveler", "We can't find that reservation.")
    tab.click("Decline")
    expect cast.ann.open_tab("/bookings/{id}")
      .has_text(css(".answer"), "We can't find that reservation.")
  })
}

test "there's no warning if corrections stay within the limit, or if the last is large by itself" {
  play(() => {
    cast = Cast()
    id = cast.confirmed("Jon/Lee", "John/Lee")
    cast.approve(cast.al, id)
    cast.ask_again(id, each("John/Lees", "Sofia/Keller"))
    tab = cast.al.open_tab("/desk/{id}")
    expect tab.count(css(".verdict")) == 1 and tab.count(css(".drift")) == 0
  })
}

test "an agent removes one passenger, puts one right and adds one, and the history says so" {
  play(() => {
    cast = Cast()
    id = cast.ask("Bo/Kim, Jhon/Kim, Eva/Kim", ", John/Kim")
    tab = cast.al.open_tab("/desk/{id}")
    expect not tab.is_visible("Jhon Kim is on the reservation")
    tab.click("Bo Kim is on the reservation")
    tab.type("Passenger 3: Booked given names", "Ewa")
    for _ in 0..2 { tab.click("Add a passenger") }
    tab.type("Passenger 5: Booked given names", "Mia")
    tab.type("Passenger 5: Booked family name", "Kim")
    tab.click("Remove Passenger 4")
    tab.click("Confirm this party")
    expect tab.texts(css(".passenger dd")) == ["1 KIM/JHON", "2 KIM/EWA", "3 KIM/MIA"]
    expect tab.texts(css(".findings .whose")) == ["Passenger 1: Jhon Kim to John Kim"]
    expect tab.has_text(css(".findings"), "Passenger 2 was first entered as Eva Kim")
    expect tab.texts(css(".happening"))[0]
      == "Confirmed as first booked: Jhon Kim, Ewa Kim, Mia Kim"
    expect tab.texts(css(".detail")) == ["Added Mia Kim", "Removed Bo Kim", "Passenger 1: John Kim"]

    cast.undo(id)
    expect becomes_true(15s, () => tab.is_visible("Confirm this party"))
    expect tab.value("Passenger 2: Booked given names") == "Eva"
    tab.click("Confirm this party")
    expect tab.texts(css(".passenger dd")) == ["1 KIM/JHON", "2 KIM/EVA", "3 KIM/MIA"]
  })
}

test "a supervisor approves one name and declines another, and everyone sees which" {
  play(() => {
    cast = Cast()
    id = cast.confirmed("Luca/Rosi, Anna/Rosi", "Luca/Rossi, Giulia/Bianchi")
    agent = cast.al.open_tab("/desk/{id}")
    expect agent.texts(css(".decision button")) == ["Hand to a supervisor"]
    agent.click("Hand to a supervisor")
    agent.type("What should the supervisor look at?", "Who is Giulia?")
    agent.click("Hand over")
    expect agent.count(css(".decision button")) == 0

    tab = cast.sue.open_tab("/desk/{id}")
    expect tab.texts(css(".verdict .badge")) == ["Small spelling fix", "Larger change"]
    tab.click("Passenger 2: Giulia Bianchi")
    tab.click("Approve 1, decline 1")
    expect tab.has_text(css("body"), "Tell the traveler why it's declined.")
    tab.type("Message to the traveler", "Giulia is someone else.")
    tab.click("Approve 1, decline 1")
    expect tab.texts(css(".findings .status")) == ["Partly approved", "Approved", "Declined"]
    expect tab.texts(css(".trail strong")) == ["Luca Rosi", "Luca Rossi"]
    expect not tab.is_visible("Undo confirmation")

    traveler = cast.ann.open_tab("/bookings/{id}")
    expect traveler.is_visible("Your request has been partly approved")
    expect traveler.texts(css(".answer .status")) == ["Approved", "Declined"]
    expect traveler.texts(css(".passenger dd"))
      == ["1 ROSSI/LUCA First booked as Luca Rosi", "2 ROSI/ANNA"]
    expect traveler.texts(css(".detail"))[..2] == [
      "Passenger 1: Luca Rosi to Luca Rossi, approved",
      "Passenger 2: Anna Rosi to Giulia Bianchi, declined",
    ]
    expect traveler.texts(css(".measured")) == [
      "Small spelling fix, 1 edit from the name first booked",
      "Larger change, 11 edits from the name first booked",
    ]
  })
}

test "the desk and the traveler are told which passenger a name resembles" {
  play(() => {
    (booked, wanted, tally, whom) = each(
      (
        "Mario/Rossi, Maria/Rossi",
        "Maria/Rossi",
        "1 edit",
        "2, Maria Rossi, who was first booked with this name",
      ),
      (
        "Mario/Rosi, Maria/Rosi",
        ", Mario/Rossi",
        "2 edits",
        "1, Mario Rosi, whose name first booked is fewer edits away",
      ),
      (
        "Jon/Lee, Jan/Lee",
        "Joan/Lee, Joan/Lee",
        "1 edit",
        "2, Jan Lee, who asks for this name too",
      ),
      (
        "Maria/Lopez, Maria/Garcia Lopez",
        "Maria Garcia/Lopez",
        "7 edits",
        "2, Maria Garcia Lopez, who was first booked with this name",
      ),
      (
        "Mary/Smith, Mary Ann/Smith",
        "Mary Anne/Smith",
        "5 edits",
        "2, Mary Ann Smith, whose name first booked is fewer edits away",
      ),
    )

    cast = Cast()
    id = cast.confirmed(booked, wanted)
    for tab in [cast.al.open_tab("/desk/{id}"), cast.ann.open_tab("/bookings/{id}")] {
      expect tab.texts(css(".verdict .badge"))[0] == "Larger change"
      expect tab.texts(css(".tally"))[0] == "{tally}, limit 3"
      expect tab.texts(css(".verdict p"))[0] == "This resembles passenger {whom}."
    }
  })
}

test "a swap that gives another passenger's name is lit letter by letter, as it's counted" {
  play(() => {
    cast = Cast()
    tab = cast.al.open_tab("/desk/{cast.confirmed("Li/Lu, Lu/Li", "Lu/Li")}")
    expect tab.texts(css(".mark-replaced")) == ["I", "U", "U", "I"]
    expect tab.texts(css(".tally")) == ["2 edits, limit 3"]
  })
}

test "a name that resembles another's isn't called corrections adding up" {
  play(() => {
    cast = Cast()
    id = cast.confirmed("Mario/Rossi, Maria/Rossi", "Marie/Rossi")
    cast.approve(cast.al, id)
    cast.ask_again(id, "Maria/Rossi")
    tab = cast.al.open_tab("/desk/{id}")
    expect tab.is_visible("Larger change") and tab.count(css(".drift")) == 0
  })
}

test "new accents are a spelling fix with no edits, and the ticket reads as before" {
  play(() => {
    cast = Cast()
    id = cast.confirmed("Jose/Muller", "José/Müller")
    tab = cast.al.open_tab("/desk/{id}")
    expect tab.is_visible("Small spelling fix") and tab.texts(css(".tally")) == ["0 edits, limit 3"]
    expect tab.texts(css(".verdict p"))
      == ["On a ticket this reads as it was first booked. Capitals and accents don't count."]
    tab.click("Approve")

    traveler = cast.ann.open_tab("/bookings/{id}")
    expect traveler.is_visible("Your name has been corrected to José Müller")
    expect traveler.texts(css(".passenger dd")) == ["MULLER/JOSE"]
  })
}

test "a name that another passenger was corrected to is called that, and isn't corrected before" {
  play(() => {
    cast = Cast()
    id = cast.confirmed("Jon/Lee, Jan/Lee", "Joan/Lee")
    cast.approve(cast.al, id)
    cast.ask_again(id, ", Joan/Lee")
    expect cast.al.open_tab("/desk/{id}").texts(css(".verdict p"))
      == ["This resembles passenger 1, Jon Lee, who has been corrected to this name."]
    expect cast.al.open_tab("/desk").texts(css(".row-link + small")) == ["First booked as Jan Lee"]
  })
}

test "a supervisor is asked about just the larger changes that they approve, and may cancel" {
  play(() => {
    cast = Cast()
    id = cast.confirmed("Li/Zhang, Tim/Zhang, Eva/Zang", "Bo/Zhang, Ray/Zhang, Eva/Zhang")
    (tab, before) = (cast.sue.open_tab("/desk/{id}"), cast.booking(id))
    tab.click("Approve all")
    expect tab.is_visible(
      "Only do so if you're satisfied that each of Bo Zhang, Ray Zhang is the person who was first booked."
    )
    tab.click("Cancel")
    expect cast.booking(id) == before

    tab.click("Passenger 1: Bo Zhang")
    tab.click("Passenger 2: Ray Zhang")
    tab.type("Message to the traveler", "Bo and Ray are other people.")
    tab.click("Approve 1, decline 2")
    expect not tab.is_visible("Approve a larger change?")
    expect tab.is_visible("Approved Eva Zhang, and declined the rest.")
    expect cast.party(id) == names_of("Li/Zhang, Tim/Zhang, Eva/Zhang")
  })
}
