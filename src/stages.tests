// Takes bookings through random steps, on the server and in a plain model of NOTES.md. The store's
// rules would let a server refuse everything, and this wouldn't.
import calls { Edit }
import server/scenarios { TestClient }
import ../share/names { named }
import ./airlines { Airline }
import ./helpers { Cast }
import ./main { play }
import ./bookings
import ./desk
import ./notes

// Each is counted by hand from Maria/Larsen.
table Wanted | text: Str      | edits: Int {
  typo       | "Maria/Larson" | 1
  typos      | "Mario/Larson" | 2
  swap       | "Larsen/Maria" | 0
  another    | "Marco/Carson" | 4
}

type Clerk = agent | supervisor

type Step =
  | ask(Wanted)
  | reword(Wanted)
  | withdraw
  | confirm
  | undo(Clerk)
  | refer
  | approve(Clerk)
  | decline(Clerk)

data Model {
  limit: Int,
  request: Wanted?,
  corrected: Wanted? = none,
  is_confirmed: Bool = false,
  is_referred: Bool = false,
  events: Int = 1,
}

fn Model.stage(self) -> Stage? {
  wanted = try @request
  if @is_referred or (@is_confirmed and wanted.edits > @limit) { return :for_supervisor }
  if @is_confirmed { :for_agent } else { :to_confirm }
}

fn Model.allows(self, step: Step) -> Bool {
  is_open = @request is not none
  match step {
    :ask(wanted) => not is_open and @corrected != wanted
    :reword(wanted) => is_open and @corrected != wanted
    :withdraw => is_open
    :confirm => is_open and not @is_confirmed
    :undo(clerk) => clerk is :supervisor and @is_confirmed and @corrected is none
    :refer => is_open and not @is_referred
    :approve(clerk) => @is_confirmed and @allows(:decline(clerk))
    :decline(clerk) => is_open and (clerk is :supervisor or @stage() != :for_supervisor)
  }
}

fn Model.apply(edit self, step: Step) {
  if step is :reword(wanted) and @request == wanted { return }
  @events += 1
  match step {
    :ask(wanted) | :reword(wanted) => @request = wanted
    :withdraw | :decline(_) => @request = none
    :confirm => @is_confirmed = true
    :undo(_) => @is_confirmed = false
    :refer => @is_referred = true
    :approve(_) => {
      @corrected = @request.take()
      @is_referred = false
    }
  }
}

fn client(cast: Cast, clerk: Clerk) -> TestClient {
  if clerk is :agent { cast.al } else { cast.sue }
}

fn send(cast: Cast, id: Str, step: Step) {
  match step {
    :ask(wanted) => cast.ask_again(id, wanted.text)
    :reword(wanted) => {
      saved = cast.booking(id).request?.wording else helpers.wording("Maria/Larsen")
      _ = cast.ann.send(Server.bookings.reword(id, Edit.of(saved, helpers.wording(wanted.text))))
    }
    :withdraw => cast.withdraw(id)
    :confirm => cast.confirm(id)
    :undo(clerk) => client(cast, clerk).send(Server.desk.undo_confirmation(cast.seen(id)))
    :refer => cast.al.send(Server.notes.refer(id, "Have a look."))
    :approve(clerk) => cast.approve(client(cast, clerk), id)
    :decline(clerk) => cast.decline(client(cast, clerk), id, "No.")
  }
}

type Steps = List<Step> where it.size <= 30
type Limit = Int where 0 <= it <= 4

test "the desk accepts and refuses just what a plain model does" (
  limit: Limit,
  first: Wanted,
  steps: Steps,
) with scenarios {
  set_time_limit(5m)
  play(() => {
    cast = Cast()
    tern = Airline { name: "Tern Air", limit: 3 }
    _ = cast.sue.send(Server.airlines.update(cast.tern, Edit.of(tern, Airline { ..tern, limit })))
    id = cast.ask("Maria/Larsen", first.text)
    var model = Model { limit, request: first }
    for step in steps {
      if model.allows(step) {
        send(cast, id, step)
        model.apply(step)
      } else {
        expect send(cast, id, step) fails e and e.kind is :invalid | :forbidden
      }

      booking = cast.booking(id)
      expect booking.request.map(it => it.wording.names[0].name)
        == model.request.map(wanted => named(wanted.text))
      expect booking.party[0].corrected == model.corrected.map(wanted => named(wanted.text))
      expect booking.request?.stage == model.stage()
      expect booking.is_confirmed == model.is_confirmed and booking.history.size == model.events
    }
  })
}
