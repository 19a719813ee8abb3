// What the server saves. Rows are held in memory, and each change is synced to a log on disk before
// the reply is sent. `State.rules`, at the end, lists the files that say how they may change.
import calls { Seen }
import server/members
import server/private_rows { Private }
import server/saved_state
import server/store
import ./basis { Basis }
import ./booking_rules
import ./history_rules
import ./limit_rules
import ./name_rules
import ./note_rules
import ./records { Action, Booking, Event, Note, NoteText, Outcome }
import ./reference_rules { are_held_once }
import ./roles { Role }
import ./setup_rules

// A form shows the message that follows each `where`.
pub type UserName = Text
  where not it.is_blank() and it.char_count() <= 100, "Enter a name of up to 100 characters."

pub type AirlineName = Text
  where not it.is_blank() and it.char_count() <= 60, "Enter a name of up to 60 characters."

pub type EditLimit = Int where 0 <= it <= 9, "Choose a limit from 0 to 9."

// An airline as it's saved. The page is sent `airlines.Airline`, and that file says why.
pub data Airline { name: AirlineName, limit: EditLimit }

pub data BookingIndexes {
  traveler: store.Index<Text>,
  reference: store.Index<Text>,
  held_reference: store.Index<Text>,
  open_since: store.Index<Moment>,
  open_for: store.Index<Text>,  // the traveler, while a request is open
}

pub BookingIndexes is store.Indexes<Text, Booking> {
  fn add_keys(edit self, _id: Text, booking: Booking) {
    @traveler.add(booking.traveler_id)
    @reference.add(booking.reference)
    if booking.holds_reference() { @held_reference.add_unique(booking.reference) }
    if booking.request is some(request) {
      @open_since.add(request.asked_at)
      @open_for.add(booking.traveler_id)
    }
  }
}

pub data EventIndexes {
  closed_at: store.Index<Moment>,
  worked_at: store.Index<(Text, Moment)>,  // the booking and the time, for what the desk did
}

pub EventIndexes is store.Indexes<(Text, Int), Event> {
  fn add_keys(edit self, key: (Text, Int), event: Event) {
    if event.action is :closed(_) { @closed_at.add(event.at) }
    if event.action.is_work() { @worked_at.add((key.0, event.at)) }
  }
}

pub type State {
  // By user id. Histories and notes show these, so that they give away no email address.
  pub names: store.Table<Text, UserName> = store.Table(),
  pub airlines: store.Table<Text, Airline> = store.Table(),  // by id

  // Only `record` writes these two. Events are by booking, and then in the order that they
  // happened.
  pub readonly bookings: store.Table<Text, Booking, store.InMemory, BookingIndexes> = store.Table(),
  pub readonly events: store.Table<(Text, Int), Event, store.InMemory, EventIndexes> =
    store.Table(),

  // These are keyed as events are. A note's owner is its booking. The table is private, since even
  // a count would show that there's a note.
  notes: store.Table<(Text, Int), Private<Note>> = store.Table(),

  // By booking, the outcomes that its traveler has yet to be mailed, oldest first.
  pub unsent_mail: store.Table<Text, List<Outcome>> = store.Table(),
}

pub State is store.Tables

// Saves a booking, and adds what was done to its history.
pub fn State.record(
  edit self,
  tx: saved_state.Tx,
  id: Str,
  take booking: Booking,
  action: Action,
  seen: Seen<Basis>? = none,
) {
  // The rules can't see a request, but they make every decision add an event, so it comes by here.
  proved require if action is :closed(closing) and closing.outcome is not :withdrawn {
    basis.was_seen(self, id, seen)
  }

  @bookings.put(id, booking)
  @events.insert((id, @events.count_under(id)), Event { at: tx.now, by_id: tx.user_id, action })
}

// Claims in main.stet say who may call these two.
pub fn State.notes_on(self, id: Str) -> List<Private<Note>> {
  claim every stored in result {
    any number: Int {
      @notes.row((id, number)) is some(saved) and identical(saved, stored)
    }
  }

  claim every number: Int {
    if @notes.row((id, number)) is some(saved) {
      any stored in result { identical(saved, stored) }
    }
  }

  rows = @notes.all().under(id).to_list()
  prove every row in rows {
    @notes.row((id, row.0.1)) is some(saved) and identical(saved, row.1)
  }

  rows.map(row => copy row.1)
}

pub fn State.add_note(edit self, tx: saved_state.Tx, id: Str, text: NoteText) {
  note = Note { at: tx.now, by_id: tx.user_id, text }
  @notes.insert((id, @notes.count_under(id)), Private(id, note))
}

pub spec fn State.note(self, id: Str, number: Int) -> Note? {
  stored = try @notes.row((id, number))
  copy stored.read(private_rows.read_as(id))
}

pub spec fn State.differs_only_in_notes(self, other: State) -> Bool {
  identical(State { ..self, notes: other.notes }, other)
}

// For an id that the server saved itself. One that a caller sent goes through access.stet.
pub fn State.saved_booking(self, id: Str) -> Booking {
  @bookings.get(id) else panic("a booking is never removed")
}

pub fn State.airline_of(self, booking: Booking) -> Airline {
  @airlines.get(booking.airline_id) else panic("a booking's airline is listed")
}

// The store's `count_by` only promises to count this far, so a claim about a count has to say so.
// It's no limit of ours, and no table comes near it.
const highest_count = 1 << 50

// The mutations and the rules both go by these two, so their claims say what's counted.
pub fn State.bookings_of(self, traveler_id: Text) -> Int {
  spec counted = @bookings.rows_with(it => it.traveler, traveler_id)
  claim result == min(counted.size(), highest_count)
  claim every id: Text {
    counted.has(id) == (@bookings.row(id)?.traveler_id == traveler_id)
  }

  @bookings.count_by(it => it.traveler, traveler_id)
}

pub fn State.open_requests_of(self, traveler_id: Text) -> Int {
  spec counted = @bookings.rows_with(it => it.open_for, traveler_id)
  claim result == min(counted.size(), highest_count)
  claim every id: Text {
    counted.has(id)
      == (@bookings.row(id) is some(booking)
        and booking.traveler_id == traveler_id
        and booking.request is not none)
  }

  @bookings.count_by(it => it.open_for, traveler_id)
}

pub const database = saved_state.Database<State>.new()

// Users sign in with an email address that they've shown is theirs. Their session is in a cookie.
pub const store_options: saved_state.Options = saved_state.Options {
  members: members.Options {
    token_transport: :cookie,
    names: :confirmed_emails,
    // So that an admin who leaves can be removed by another. Any admin can then demote or disable
    // the rest.
    top_role: Role.admin.rank(),
  },
}

pub State is saved_state.Stored {
  keeps_members = true
  keeps_jobs = true
  staff_role = Role.agent.rank()  // The lowest rank for an export that takes `Staff`.

  // This runs after every change, whichever mutation, job or sign-up made it. If a rule is broken,
  // nothing is saved. Where `proved require` follows a rule, it's also proved that no change can
  // break it.
  fn rules(before: State, after: State, edit tx: saved_state.Tx) {
    // Every table is listed, so that a new one won't compile until its rules have been thought of.
    State { names: _, airlines: _, bookings: _, events: _, notes, unsent_mail: _ } = after

    setup_rules.keep(before, after, edit tx)
    name_rules.keep(before, after, edit tx)
    booking_rules.keep(before, after, edit tx)
    limit_rules.keep(before, after, edit tx)
    history_rules.keep(before, after, edit tx)
    note_rules.keep(before, after, before.notes, notes, edit tx)

    // This rule needs no guard, since the unique index is one, and also stops a start on rows that
    // break it. Its line has to stand here. If this function had no `proved require` of its own,
    // those in the files above would be asked of any two States, and not of the server's changes.
    //
    // Only a test that breaks a rule on purpose sets `skips_proof`, since package.stet forbids the
    // server to. `keeps_rule` makes the same exception for the other rules by itself.
    if not tx.skips_proof {
      proved require if are_held_once(before) { are_held_once(after) }
    }
  }
}

pub proof fn no_reference_is_held_at_first() { claim are_held_once(State {}) }
