// Deciding a request that has several names, or a name that resembles another passenger's.
import server/scenarios
import ../share/changes { Label }
import ../share/names { named }
import ./helpers { Cast, names_of }
import ./main { play }
import ./notes

with scenarios

test "one larger name makes a request the supervisors', who may approve part of it" {
  play(() => {
    cast = Cast()
    id = cast.confirmed("Luca/Rosi, Anna/Rosi", "Luca/Rossi, Giulia/Bianchi")
    expect cast.labels(id) == [:spelling, :larger]
    choices: List<List<Int>> = [[], [0], [1], [0, 1]]
    for approved in choices {
      expect cast.decide(cast.al, id, approved, "No.") fails e and e.kind is :forbidden
    }

    cast.al.send(Server.notes.refer(id, "Who is Giulia?"))
    expect cast.decide(cast.sue, id, [0], " ") fails e
      and e.message.contains("Tell the traveler why")
    cast.decide(cast.sue, id, [0], "Giulia is someone else.")
    expect cast.party(id) == names_of("Luca/Rossi, Anna/Rosi") and cast.booking(id).request is none
    expect cast.undo(id) fails e and e.message.contains("is locked")

    cast.ask_again(id, ", Anna/Rossi")
    expect cast.labels(id) == [:spelling] and cast.seen(id).value.is_referred
    expect cast.approve(cast.al, id) fails e and e.kind is :forbidden
    cast.approve(cast.sue, id)

    // That ends the handover, but Giulia's refusal still counts.
    cast.ask_again(id, ", Ana/Rossi")
    expect not cast.seen(id).value.is_referred
    expect cast.approve(cast.al, id) fails e and e.kind is :forbidden
  })
}

test "an agent may approve part of a simple request, but only names that are in it" {
  play(() => {
    cast = Cast()
    id = cast.confirmed("Luca/Rosi, Anna/Rosi, Sofia/Rosi", "Luca/Rossi, Anna/Rossi")
    choices: List<List<Int>> = [[2], [0, 1, 2], [0, 0], [-1]]
    for approved in choices {
      expect cast.decide(cast.al, id, approved, "No.") fails e
        and e.message.contains("Approve only names")
    }

    cast.decide(cast.al, id, [1], "Luca's passport has Rosi.")
    expect cast.party(id) == names_of("Luca/Rosi, Anna/Rossi, Sofia/Rosi")
  })
}

test "an agent can't give two passengers one name, at once or in turn" {
  play(() => {
    cast = Cast()
    id = cast.confirmed("Jon/Lee, Jan/Lee", "Joan/Lee, Joan/Lee")
    expect cast.labels(id) == [:larger, :larger]
    expect cast.approve(cast.al, id) fails e and e.kind is :forbidden
    cast.reword(id, "Joan/Lee")
    cast.approve(cast.al, id)
    cast.ask_again(id, ", Joan/Lee")
    expect cast.labels(id) == [:larger]
    expect cast.approve(cast.al, id) fails e and e.kind is :forbidden
  })
}

test "a middle name that makes another passenger's name, or nearly, is for a supervisor" {
  play(() => {
    (booked, wanted, edits, limit) = each(
      ("Maria/Lopez, Maria/Garcia Lopez", "Maria Garcia/Lopez", 7, 3),
      ("John/Smith, John/Smith Jr", "John Jr/Smith", 3, 3),
      ("John/Smith, John Paul/Smith", "John Paul./Smith", 6, 3),
      ("Mary/Smith, Mary Ann/Smith", "Mary Anne/Smith", 5, 3),
      ("Mary/Smith, Mary Ann/Smith", "Mary Anne/Smith", 5, 0),
      ("Mary/Smith, Mary Ann/Smith", "Mary Annie/Smith", 6, 3),
    )

    cast = Cast()
    cast.set_limit(limit)
    id = cast.confirmed(booked, wanted)
    expect cast.approve(cast.al, id) fails e and e.kind is :forbidden
    expect cast.measure(id) is some(found)
      and (found.label, found.edits, found.limit) == (Label.larger, edits, limit)
      and found.resembles?.passenger == 1
    expect cast.approve(cast.sue, id) succeeds
  })
}

test "a name that's no more like another passenger's than that is still an agent's to approve" {
  play(() => {
    (booked, wanted, label) = each(
      ("Mary/Smith, Mary Ann/Smith", "Mary Annika/Smith", Label.middle_name),
      ("John/Smith, John/Smith", "John P/Smith", Label.middle_name),
      ("Mary/Smith", "Mary Anne/Smith", Label.middle_name),
      ("Smith/Emma, Mia/Smith", "Emma/Smith", Label.swapped_order),
    )

    cast = Cast()
    id = cast.confirmed(booked, wanted)
    expect cast.labels(id) == [label]
    cast.approve(cast.al, id)
    expect cast.corrected(id) == named(wanted)
  })
}
