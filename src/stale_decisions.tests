// A decision fails if what its screen showed has changed, and only one of several that race is
// saved.
import calls { Edit }
import tasks
import server/scenarios
import ../share/changes { Measure }
import ../share/names { named }
import ./airlines { Airline }
import ./bookings
import ./desk
import ./helpers { Cast, names_of, reservation, wording }
import ./main { play }

with scenarios

test "an approval fails after a new wording, one that's changed back, or a new request" {
  play(() => {
    cast = Cast()
    id = cast.confirmed("Jon/Lee", "John/Lee")
    approving = Server.desk.decide(cast.seen(id), [0], "")
    match each("reworded", "changed back", "asked again") {
      "reworded" => cast.reword(id, "Joan/Lee")
      "changed back" => for name in ["Joan/Lee", "John/Lee"] { cast.reword(id, name) }
      else => {
        cast.withdraw(id)
        expect cast.al.send(approving) fails e and e.message.contains("decided or withdrawn")
        cast.ask_again(id, "John/Lee")
      }
    }

    expect cast.sue.send(approving) fails e and e.message.contains("has changed the wording")
    expect cast.corrected(id) is none
  })
}

test "a decision fails if the booking has been confirmed again under another airline" {
  play(() => {
    cast = Cast()
    auk = cast.sue.send(Server.airlines.add(Airline { name: "Auk Airways", limit: 3 }))
    id = cast.confirmed("Jon/Lee", "John/Lee")
    seen = cast.seen(id)
    cast.sue.send(Server.desk.undo_confirmation(seen))
    cast.al.send(Server.desk.confirm(id, reservation("Jon/Lee", auk)))

    expect cast.al.send(Server.desk.decide(seen, [0], "")) fails e and e.code == "changed_elsewhere"
    expect cast.al.send(Server.desk.decide(seen, [], "No.")) fails e
      and e.code == "changed_elsewhere"
    expect cast.sue.send(Server.desk.undo_confirmation(seen)) fails e
      and e.code == "changed_elsewhere"

    cast.approve(cast.al, id)
    expect cast.corrected(id) == named("John/Lee")
  })
}

test "a decision fails if the party has changed, even if it's been changed back" {
  play(() => {
    (cast, kims) = (Cast(), "Bo/Kim, Jhon/Kim, Eva/Kim")
    id = cast.confirmed(kims, ", John/Kim")
    seen = cast.seen(id)
    cast.sue.send(Server.desk.undo_confirmation(seen))
    cast.al.send(Server.desk.confirm(id, reservation("Bo/Kim, Jhon/Kim, Ewa/Kim", cast.tern)))
    expect cast.sue.send(Server.desk.decide(seen, [1], "")) fails e
      and e.code == "changed_elsewhere"

    cast.undo(id)
    cast.confirm(id)
    expect cast.party(id) == names_of(kims)
    expect cast.sue.send(Server.desk.decide(seen, [1], "")) fails e
      and e.code == "changed_elsewhere"
  })
}

test "a decision fails if someone was taken out of the request and put back" {
  play(() => {
    cast = Cast()
    id = cast.confirmed("Maria/Larsen, Tom/Larsen", "Maria/Larson")
    cast.approve(cast.al, id)
    cast.ask_again(id, "Marco/Carson, Tom/Larson")
    expect cast.booking(id).request?.names is some(names)
      and names.map(it => it.measure) == [
        some(Measure { label: :larger, edits: 4, limit: 3 }),
        Measure { label: :spelling, edits: 1, limit: 3 },
      ]

    deciding = Server.desk.decide(cast.seen(id), [1], "Marco is someone else.")
    cast.reword(id, "Marco/Carson")
    cast.reword(id, "Marco/Carson, Tom/Larson")
    expect cast.sue.send(deciding) fails e and e.message.contains("has changed the wording")
  })
}

test "of an approval, a refusal and a rewording that race, exactly one is saved" {
  play(() => {
    cast = Cast()
    id = cast.confirmed("Jon/Lee", "John/Lee")
    (seen, change) = (cast.seen(id), Edit.of(wording("John/Lee"), wording("Joan/Lee")))
    simulate(only: [], () => {
      replies = tasks.map_index(3, i => match i {
        0 => cast.al.post_call(Server.desk.decide(seen, [0], ""))
        1 => cast.sue.post_call(Server.desk.decide(seen, [], "No."))
        else => cast.ann.post_call(Server.bookings.reword(id, change))
      })

      expect replies.count(reply => reply.status() == 200) == 1
      expected = if replies[0].status() == 200 { some(named("John/Lee")) } else { none }
      expect cast.corrected(id) == expected
    })
  })
}

test "of two decisions on different names and a rewording that race, exactly one is saved" {
  play(() => {
    (cast, both) = (Cast(), "Luca/Rossi, Anna/Rossi")
    id = cast.confirmed("Luca/Rosi, Anna/Rosi", both)
    (seen, change) = (cast.seen(id), Edit.of(wording(both), wording(", Anna/Rossi")))
    simulate(only: [], () => {
      replies = tasks.map_index(3, i => match i {
        0 => cast.al.post_call(Server.desk.decide(seen, [0], "Not Anna."))
        1 => cast.sue.post_call(Server.desk.decide(seen, [1], "Not Luca."))
        else => cast.ann.post_call(Server.bookings.reword(id, change))
      })

      expect replies.count(reply => reply.status() == 200) == 1
      expect cast.booking(id).party.map(it => it.corrected is not none)
        == replies[..2].map(reply => reply.status() == 200)
    })
  })
}
