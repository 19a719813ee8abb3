// The checks on a name, at each form that takes one.
import server/scenarios
import ./desk
import ./helpers { Cast, reservation }
import ./main { play }

with scenarios

// Each form that takes a name.
type Place = stated | confirmed | first_request | rewording | later_request

fn enter(cast: Cast, place: Place, name: Str) {
  id = cast.ask("Jon/Lee", "John/Lee", "OTHER1")
  match place {
    :stated => _ = cast.ask(name, "John/Lee")
    :confirmed => cast.al.send(Server.desk.confirm(id, reservation(name, cast.tern)))
    :first_request => _ = cast.ask("Jon/Lee", name)
    :rewording => cast.reword(id, name)
    :later_request => {
      cast.withdraw(id)
      cast.ask_again(id, name)
    }
  }
}

test "given names with a title are refused, wherever they're entered" {
  play(() => {
    name = each("Mr John/Smith", "dr.John/Smith", "Ann MRS/Lee")
    expect enter(Cast(), each(Place.all), name) fails e
      and e.message.contains("Leave the title out")
  })
}

test "a name that only resembles a title is accepted, and so is any family name" {
  play(() => {
    name = each("Missy/Smith", "Drew/Smith", "M.R. John/Smith", "Ann/Miss")
    expect enter(Cast(), each(Place.all), name) succeeds
  })
}

test "a name that reads as another person's isn't taken for the letters that are in it" {
  play(() => {
    cast = Cast()
    nadia = "\u{202e}aidaN\u{202c}/Smith"  // A screen draws what's between these right to left.
    id = cast.ask("Aidan/Smith", "Aiden/Smith", "OTHER1")
    confirming = Server.desk.confirm(id, reservation(nadia, cast.tern))
    expect cast.ask("Aidan/Smith", nadia) fails e and e.message.contains("hidden character")
    expect cast.ask(nadia, "Aiden/Smith") fails e and e.message.contains("hidden character")
    expect cast.reword(id, nadia) fails e and e.message.contains("hidden character")
    expect cast.al.send(confirming) fails e and e.message.contains("hidden character")
    cast.withdraw(id)
    expect cast.ask_again(id, nadia) fails e and e.message.contains("hidden character")
  })
}
