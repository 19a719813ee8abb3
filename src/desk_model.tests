// Takes bookings through random steps, on the server and in a plain model of NOTES.md. The store's
// rules would let a server refuse everything, and this wouldn't.
import calls { Edit }
import server/scenarios { TestClient, wait }
import ../share/names { named }
import ../share/party { Named }
import ./bookings
import ./desk { Found, Reservation }
import ./helpers { Cast }
import ./main { play }
import ./notes
import ./queue
import ./records { Wording }
import ./stages { Stage }
import ./work { Work }

// Maria is always in the party, and Mario may join or leave.
type Who = maria | mario

fn Who.other(self) -> Who {
  if self is :maria { :mario } else { :maria }
}

fn Who.booked(self) -> Wanted {
  if self is :maria { :hers } else { :his }
}

// Each is counted by hand, letter by letter, from Maria/Larsen and from Mario/Larsen.
table Wanted | text: Str      | from_maria: Int | from_mario: Int {
  typo       | "Maria/Larson" | 1               | 2
  typos      | "Mario/Larson" | 2               | 1
  swap       | "Larsen/Maria" | 8               | 8
  another    | "Marco/Carson" | 4               | 3
  tie        | "Marie/Larsen" | 1               | 1
  hers       | "Maria/Larsen" | 0               | 1
  his        | "Mario/Larsen" | 1               | 0
}

fn Wanted.edits(self, who: Who) -> Int {
  if who is :maria { @from_maria } else { @from_mario }
}

// Only these two have the same words.
fn Wanted.words(self) -> Wanted {
  if self is :swap { :hers } else { self }
}

// A name, or none, for each of the two.
data Names { maria: Wanted? = none, mario: Wanted? = none }

fn Names.of(self, who: Who) -> Wanted? {
  if who is :maria { @maria } else { @mario }
}

fn Names.passengers(self) -> List<Who> { Who.all.filter(who => @of(who) is not none) }

type Clerk = agent | supervisor

type Step =
  | ask(Names)
  | reword(Names)
  | withdraw
  | confirm(with_mario: Bool)
  | undo(Clerk)
  | refer
  | note(Clerk)
  | approve(Clerk)
  | approve_only(Clerk, Who)
  | decline(Clerk)

data Model {
  limit: Int,
  has_mario: Bool,
  request: Names?,
  corrected: Names = Names {},
  is_confirmed: Bool = false,
  is_referred: Bool = false,
  is_declined_by_sue: Bool = false,
  events: Int = 1,
  last_work: (Text, Int)? = none,  // who did it, and its place in the history
  is_noted_since: Bool = false,
}

fn Model.has(self, who: Who) -> Bool { who is :maria or @has_mario }
fn Model.current(self, who: Who) -> Wanted { @corrected.of(who) else who.booked() }

fn Model.is_larger(self, request: Names, who: Who) -> Bool {
  (wanted, other) = (request.of(who) else return false, who.other())
  is_swap = who is :maria and wanted is :swap
  if not is_swap and wanted.edits(who) > @limit { return true }
  if not @has(other) { return false }
  theirs = [other.booked(), @current(other), request.of(other) else other.booked()]
  if theirs.any(it => it.words() == wanted.words()) { return true }
  not is_swap and wanted.edits(other) < wanted.edits(who)
}

fn Model.stage(self) -> Stage? {
  request = try @request
  if @is_referred
      or @is_declined_by_sue
      or (@is_confirmed and Who.all.any(who => @is_larger(request, who))) {
    return :for_supervisor
  }

  if @is_confirmed { :for_agent } else { :to_confirm }
}

fn Model.may_ask(self, names: Names) -> Bool {
  not names.passengers().is_empty()
    and names.passengers().all(who => @has(who) and names.of(who) != @current(who))
}

fn Model.allows(self, step: Step) -> Bool {
  is_open = @request is not none
  match step {
    :ask(names) => not is_open and @may_ask(names)
    :reword(names) => is_open and @may_ask(names)
    :withdraw => is_open
    :confirm(with_mario) =>
      is_open and not @is_confirmed and (with_mario or @request?.mario is none)
    :undo(clerk) => clerk is :supervisor and @is_confirmed and @corrected == Names {}
    :refer => is_open and not @is_referred
    :note(clerk) => clerk is :supervisor
    :approve(clerk) => @is_confirmed and @allows(:decline(clerk))
    :approve_only(clerk, who) => @allows(:approve(clerk)) and @request?.of(who) is not none
    :decline(clerk) => is_open and (clerk is :supervisor or @stage() != :for_supervisor)
  }
}

fn worker(step: Step) -> Clerk? {
  match step {
    :ask(_) | :reword(_) | :withdraw => none
    :confirm(_) | :refer => :agent
    :undo(clerk) | :note(clerk) | :approve(clerk) | :approve_only(clerk, _) | :decline(clerk) =>
      clerk
  }
}

fn Model.apply(edit self, step: Step) {
  if step is :reword(names) and @request == names { return }
  if step is :note(_) {
    @is_noted_since = true
    return
  }

  if worker(step) is some(clerk) {
    (@last_work, @is_noted_since) =
      (some((if clerk is :agent { "al" } else { "sue" }, @events)), false)
  }

  @events += 1
  match step {
    :ask(names) | :reword(names) => @request = names
    :withdraw => @request = none
    :confirm(with_mario) => (@is_confirmed, @has_mario) = (true, with_mario)
    :undo(_) => @is_confirmed = false
    :refer => @is_referred = true
    :note(_) => never
    :approve(clerk) => @decide(clerk, Who.all)
    :approve_only(clerk, who) => @decide(clerk, [who])
    :decline(clerk) => @decide(clerk, [])
  }
}

fn Model.decide(edit self, clerk: Clerk, approved: [Who]) {
  request = @request.take() else panic("no request is open")
  if approved.has(:maria) { @corrected.maria = request.maria else @corrected.maria }
  if approved.has(:mario) { @corrected.mario = request.mario else @corrected.mario }
  if request.passengers().all(who => approved.has(who)) {
    @is_referred = false
  } else if clerk is :supervisor {
    @is_declined_by_sue = true
  }
}

fn client(cast: Cast, clerk: Clerk) -> TestClient {
  if clerk is :agent { cast.al } else { cast.sue }
}

// While Mario isn't in the party, this gives the id that the traveler's list would have.
fn id_of(cast: Cast, id: Str, who: Who) -> Int { cast.booking(id).party.get(Int(who))?.id else 1 }

fn wording_for(cast: Cast, id: Str, names: Names) -> Wording {
  asked = Who.all.filter_map(who => names.of(who)
    .map(wanted => Named { passenger: id_of(cast, id, who), name: named(wanted.text) }))

  Wording { ..helpers.wording(""), names: asked }
}

fn confirm(cast: Cast, id: Str, with_mario: Bool) {
  party = cast.booking(id).party
  listed = party.map(it => Found {
    passenger: it.id,
    name: if with_mario or it.id == 0 { it.booked } else { none },
  })

  var found = Reservation { listed, airline_id: cast.tern }
  if with_mario and party.size == 1 { found.added.push(named("Mario/Larsen")) }
  cast.al.send(Server.desk.confirm(id, found))
}

fn send(cast: Cast, id: Str, step: Step) {
  match step {
    :ask(names) => cast.ann.send(Server.bookings.ask_again(id, wording_for(cast, id, names)))
    :reword(names) => {
      saved = cast.booking(id).request?.wording else helpers.wording("Maria/Larsen")
      _ = cast.ann.send(Server.bookings.reword(id, Edit.of(saved, wording_for(cast, id, names))))
    }
    :withdraw => cast.withdraw(id)
    :confirm(with_mario) => confirm(cast, id, with_mario)
    :undo(clerk) => client(cast, clerk).send(Server.desk.undo_confirmation(cast.seen(id)))
    :refer => cast.al.send(Server.notes.refer(id, "Have a look."))
    :note(clerk) => client(cast, clerk).send(Server.notes.add(id, "I've had a look."))
    :approve(clerk) => cast.approve(client(cast, clerk), id)
    :approve_only(clerk, who) =>
      cast.decide(client(cast, clerk), id, [id_of(cast, id, who)], "Just one.")
    :decline(clerk) => cast.decline(client(cast, clerk), id, "No.")
  }
}

fn check_last_work(cast: Cast, id: Str, model: Model) {
  booking = cast.booking(id)
  told = model.last_work.map(((by, place)) => Work { at: booking.history[place].at, by })
  expect booking.last_work == told

  written = cast.al.send(Server.notes.list(id))
  on_desk = if model.is_noted_since {
    written.last().map(it => Work { at: it.at, by: "sue" })
  } else {
    told
  }

  expect cast.al.send(Server.desk.review(id)).last_work == on_desk
  expect cast.al.send(Server.queue.open()).all(row => row.last_work == on_desk)
}

type Steps = List<Step> where it.size <= 30
type Limit = Int where 0 <= it <= 4
type First = Wanted where it is not :hers

test "the desk accepts and refuses just what a plain model does" (
  limit: Limit,
  has_mario: Bool,
  first: First,
  steps: Steps,
) with scenarios {
  set_time_limit(5m)
  compare(limit, has_mario, first, steps)
}

// Random steps seldom come to these.
test "the desk and the model agree on a swap that has the words of the other's name"
    with scenarios {
  steps: List<Step> = [
    :confirm(true),
    :reword(Names { maria: :swap, mario: :hers }),
    :approve_only(:supervisor, :mario),
    :ask(Names { maria: :swap }),
  ]

  compare(3, true, :swap, steps)
}

fn compare(limit: Limit, has_mario: Bool, first: First, steps: [Step]) {
  play(() => {
    cast = Cast()
    cast.set_limit(limit)
    id = cast.ask(if has_mario { "Maria/Larsen, Mario/Larsen" } else { "Maria/Larsen" }, first.text)
    var model = Model { limit, has_mario, request: Names { maria: first } }
    for step in steps {
      wait(1s)
      if model.allows(step) {
        send(cast, id, step)
        model.apply(step)
      } else {
        expect send(cast, id, step) fails e and e.kind is :invalid | :forbidden
      }

      (booking, party) = (cast.booking(id), Who.all.filter(who => model.has(who)))
      expect booking.party.map(it => it.booked) == party.map(who => named(who.booked().text))
      expect booking.party.map(it => it.corrected)
        == party.map(who => model.corrected.of(who).map(wanted => named(wanted.text)))
      expect booking.request?.wording == model.request.map(names => wording_for(cast, id, names))
      expect booking.request?.stage == model.stage()
      expect booking.is_confirmed == model.is_confirmed and booking.history.size == model.events
      check_last_work(cast, id, model)
      if model.is_confirmed and model.request is some(request) {
        expect cast.labels(id).map(label => label is :larger)
          == request.passengers().map(who => model.is_larger(request, who))
      }
    }
  })
}
