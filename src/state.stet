// What the server saves, and the rules that it follows. Rows are held in memory, and each change is
// synced to a log on disk before the reply is sent.
import calls { Seen }
import server/members
import server/private_rows { Private }
import server/saved_state
import server/store
import ../share/names { Name }
import ./basis { Basis }
import ./booking_rules { Change }
import ./history_rules
import ./records { Action, Booking, Event, Note, NoteText, Outcome }
import ./references
import ./roles { Role }

// A form shows the message that follows each `where`.
pub type UserName = Text
  where not it.is_blank() and it.char_count() <= 100, "Enter a name of up to 100 characters."

pub type AirlineName = Text
  where not it.is_blank() and it.char_count() <= 60, "Enter a name of up to 60 characters."

pub type EditLimit = Int where 0 <= it <= 9, "Choose a limit from 0 to 9."

pub data Airline { name: AirlineName, limit: EditLimit }

pub data BookingIndexes {
  traveler: store.Index<Text>,
  reference: store.Index<Text>,
  held_reference: store.Index<Text>,
  open_since: store.Index<Moment>,
  open_for: store.Index<Text>,  // the traveler, while a request is open
}

pub BookingIndexes is store.Indexes<Text, Booking> {
  fn add_keys(edit self, _id: Text, booking: Booking) {
    @traveler.add(booking.traveler_id)
    @reference.add(booking.reference)
    if booking.holds_reference() { @held_reference.add_unique(booking.reference) }
    if booking.request is some(request) {
      @open_since.add(request.asked_at)
      @open_for.add(booking.traveler_id)
    }
  }
}

pub data EventIndexes {
  closed_at: store.Index<Moment>,
  worked_at: store.Index<(Text, Moment)>,  // the booking and the time, for what the desk did
}

pub EventIndexes is store.Indexes<(Text, Int), Event> {
  fn add_keys(edit self, key: (Text, Int), event: Event) {
    if event.action is :closed(_) { @closed_at.add(event.at) }
    if event.action.is_work() { @worked_at.add((key.0, event.at)) }
  }
}

pub type State {
  // By user id. Show these to others, and not email addresses.
  pub names: store.Table<Text, UserName> = store.Table(),
  pub airlines: store.Table<Text, Airline> = store.Table(),  // by id

  // Only `record` writes these two. Events are by booking, and then in the order that they
  // happened.
  pub readonly bookings: store.Table<Text, Booking, store.InMemory, BookingIndexes> = store.Table(),
  pub readonly events: store.Table<(Text, Int), Event, store.InMemory, EventIndexes> =
    store.Table(),

  // These are keyed as events are. A note's owner is its booking. The table is private, since even
  // a count would show that there's a note.
  notes: store.Table<(Text, Int), Private<Note>> = store.Table(),

  // By booking, the outcomes that its traveler has yet to be mailed, oldest first.
  pub unsent_mail: store.Table<Text, List<Outcome>> = store.Table(),
}

pub State is store.Tables

// Saves a booking, and adds what was done to its history.
pub fn State.record(
  edit self,
  tx: saved_state.Tx,
  id: Str,
  take booking: Booking,
  action: Action,
  seen: Seen<Basis>? = none,
) {
  // The rules can't see a request, but they make every decision add an event, so it comes by here.
  proved require if action is :closed(closing) and closing.outcome is not :withdrawn {
    basis.was_seen(self, id, seen)
  }

  @bookings.put(id, booking)
  @events.insert((id, @events.count_under(id)), Event { at: tx.now, by_id: tx.user_id, action })
}

// Claims in main.stet say who may call these two.
pub fn State.notes_on(self, id: Str) -> List<Private<Note>> {
  claim every stored in result {
    any number: Int {
      @notes.row((id, number)) is some(saved) and identical(saved, stored)
    }
  }

  claim every number: Int {
    if @notes.row((id, number)) is some(saved) {
      any stored in result { identical(saved, stored) }
    }
  }

  rows = @notes.all().under(id).to_list()
  prove every row in rows {
    @notes.row((id, row.0.1)) is some(saved) and identical(saved, row.1)
  }

  rows.map(row => copy row.1)
}

pub fn State.add_note(edit self, tx: saved_state.Tx, id: Str, text: NoteText) {
  note = Note { at: tx.now, by_id: tx.user_id, text }
  @notes.insert((id, @notes.count_under(id)), Private(id, note))
}

pub spec fn State.note(self, id: Str, number: Int) -> Note? {
  stored = try @notes.row((id, number))
  copy stored.read(private_rows.read_as(id))
}

pub spec fn State.differs_only_in_notes(self, other: State) -> Bool {
  identical(State { ..self, notes: other.notes }, other)
}

pub fn State.airline_of(self, booking: Booking) -> Airline {
  @airlines.get(booking.airline_id) else panic("a booking's airline is listed")
}

// The mutations and the rules both go by these two, so their claims say what's counted.
pub fn State.bookings_of(self, traveler_id: Text) -> Int {
  spec counted = @bookings.rows_with(it => it.traveler, traveler_id)
  claim result == min(counted.size(), 1 << 50)
  claim every id: Text {
    counted.has(id) == (@bookings.row(id)?.traveler_id == traveler_id)
  }

  @bookings.count_by(it => it.traveler, traveler_id)
}

pub fn State.open_requests_of(self, traveler_id: Text) -> Int {
  spec counted = @bookings.rows_with(it => it.open_for, traveler_id)
  claim result == min(counted.size(), 1 << 50)
  claim every id: Text {
    counted.has(id)
      == (@bookings.row(id) is some(booking)
        and booking.traveler_id == traveler_id
        and booking.request is not none)
  }

  @bookings.count_by(it => it.open_for, traveler_id)
}

pub const database = saved_state.Database<State>.new()

// Users sign in with an email address that they've shown is theirs. Their session is in a cookie.
pub const store_options: saved_state.Options = saved_state.Options {
  members: members.Options {
    token_transport: :cookie,
    names: :confirmed_emails,
    // So that an admin who leaves can be removed by another. Any admin can then demote or disable
    // the rest, so say that in your README.
    top_role: Role.admin.rank(),
  },
}

pub State is saved_state.Stored {
  keeps_members = true
  keeps_jobs = true
  staff_role = Role.agent.rank()  // The lowest rank for an export that takes `Staff`.

  // This runs after every change, whichever mutation, job or sign-up made it. If a rule is broken,
  // nothing is saved. To add a rule, copy one of these, and test it in state.tests.
  fn rules(before: State, after: State, edit tx: saved_state.Tx) {
    // A new table won't compile until it's listed here. Give it a rule, or write `name: _`.
    State { names, airlines, bookings, events, notes, unsent_mail: _ } = after

    only_own_name = names.all_changes(before.names, (member_id, _, _) => member_id == tx.user_id)
    tx.guard_rule(
      "only staff can set someone else's name",
      only_own_name or tx.role >= Role.agent.rank(),
    )

    may_set_limits = airlines.all_changes(before.airlines, (_, _, airline) => {
      airline is not none and tx.role >= Role.supervisor.rank()
    })

    kept_limits = tx.keeps_rule("only supervisors set limits, and airlines stay", may_set_limits)
    proved require kept_limits

    has_airline =
      bookings.all_new_values(before.bookings, it => it.airline_id, id => airlines.has(id))
    kept_airline = tx.keeps_rule("a booking's airline is listed", has_airline)
    proved require kept_airline

    kept_visible = tx.keeps_rule(
      "nothing is hidden in a name that's stated, confirmed or asked for",
      all_new_names(before, after, name => name.hides_nothing()),
    )
    proved require kept_visible

    kept_untitled = tx.keeps_rule(
      "there's no title in a name that's stated, confirmed or asked for",
      all_new_names(before, after, name => not name.has_title()),
    )
    proved require kept_untitled

    kept_identity = tx.keeps_rule(
      "a booking keeps its traveler and its reference, and a passenger their id and first entry",
      all_bookings(before, after, tx, booking_rules.keeps_identity),
    )
    proved require kept_identity

    kept_original = tx.keeps_rule(
      "the desk confirms the party, and a correction locks it",
      all_bookings(before, after, tx, booking_rules.protects_original),
    )
    proved require kept_original

    kept_party_revision = tx.keeps_rule(
      "each change to a party is a new revision of it",
      all_bookings(before, after, tx, booking_rules.counts_party_changes),
    )
    proved require kept_party_revision

    kept_wording = tx.keeps_rule(
      "only the traveler words a request, and each wording is a new revision",
      all_bookings(before, after, tx, booking_rules.protects_wording),
    )
    proved require kept_wording

    // An earlier build may have saved more than these three allow, so they only stop a rise.
    kept_few_wordings = tx.keeps_rule(
      "no change takes a booking past 100 wordings",
      all_bookings(before, after, tx, booking_rules.limits_wordings),
    )
    proved require kept_few_wordings

    has_few_requests = all_bookings(before, after, tx, change => {
      traveler_id = change.to.traveler_id
      after.open_requests_of(traveler_id) <= max(50, before.open_requests_of(traveler_id))
    })

    kept_few_requests =
      tx.keeps_rule("no change takes an account past 50 open requests", has_few_requests)
    proved require kept_few_requests

    has_few_bookings = all_bookings(before, after, tx, change => {
      traveler_id = change.to.traveler_id
      after.bookings_of(traveler_id) <= max(200, before.bookings_of(traveler_id))
    })

    kept_few_bookings =
      tx.keeps_rule("no change takes an account past 200 bookings", has_few_bookings)
    proved require kept_few_bookings

    kept_name = tx.keeps_rule(
      "a name only changes as asked, and a larger change needs a supervisor",
      all_bookings(before, after, tx, booking_rules.protects_name),
    )
    proved require kept_name

    kept_apart = tx.keeps_rule(
      "only a supervisor gives a passenger a name that another had, has or gets",
      all_bookings(before, after, tx, booking_rules.keeps_names_apart),
    )
    proved require kept_apart

    kept_request = tx.keeps_rule(
      "a request is closed by its traveler, or by someone who may decide it",
      all_bookings(before, after, tx, booking_rules.protects_request),
    )
    proved require kept_request

    kept_referral = tx.keeps_rule(
      "only a supervisor's approval of every name ends a referral",
      all_bookings(before, after, tx, booking_rules.protects_referral),
    )
    proved require kept_referral

    is_recorded = events.all_old_rows(before.events, _ => false)
      and bookings.all_changes(before.bookings, (id, _, _) => {
        events.count_under(id) > before.events.count_under(id)
      })

    kept_history = tx.keeps_rule("each change adds to a history that's never edited", is_recorded)
    proved require kept_history

    is_signed = events.all_changes(before.events, ((id, number), _, event) => {
      number == before.events.count_under(id) and event?.by_id == tx.user_id and event?.at == tx.now
    })

    kept_signature = tx.keeps_rule("a change adds one event, with who made it and when", is_signed)
    proved require kept_signature

    kept_truth = tx.keeps_rule(
      "an event says just what happened to its booking",
      all_events(
        before,
        after,
        tx,
        (change, action) => history_rules.tells_the_change(change, action, tx.now),
      ),
    )
    proved require kept_truth

    kept_grounds = tx.keeps_rule(
      "a closing has the names and the measure that it rested on",
      all_events(before, after, tx, history_rules.tells_the_grounds),
    )
    proved require kept_grounds

    kept_reason = tx.keeps_rule(
      "a name that's declined has a reason",
      all_events(before, after, tx, history_rules.gives_a_reason),
    )
    proved require kept_reason

    kept_refusals = tx.keeps_rule(
      "a booking is marked for good when a supervisor declines a name, and at no other time",
      all_events(before, after, tx, history_rules.remembers_refusals),
    )
    proved require kept_refusals

    may_note = notes.all_changes(before.notes, (key, old_note, _) => {
      booking = bookings.get(key.0) else return false
      is_handover = booking.is_referred and before.bookings.get(key.0)?.is_referred == false
      old_note is none
        and booking.traveler_id != tx.user_id
        and (tx.role >= Role.supervisor.rank() or is_handover)
    })

    kept_notes = tx.keeps_rule("notes are only added, by a supervisor or in a handover", may_note)
    proved require kept_notes

    is_own_note = notes.all_changes(before.notes, ((id, number), _, new_note) => {
      stored = new_note else return false
      note = stored.read(private_rows.read_as(id)) else return false  // It has another owner.
      number == before.notes.count_under(id) and note.by_id == tx.user_id and note.at == tx.now
    })

    kept_authors = tx.keeps_rule(
      "a change adds one note to a booking, which owns it, with who wrote it and when",
      is_own_note,
    )
    proved require kept_authors

    // The unique index guards this, and also stops a start on rows that break it.
    if not tx.skips_proof {
      proved require if references.are_held_once(before) { references.are_held_once(after) }
    }
  }
}

// Whether each name that this change states, confirms or asks for passes `rule`.
fn all_new_names(before: State, after: State, rule: fn(Name) -> Bool) -> Bool {
  (earlier, bookings) = (before.bookings, after.bookings)
  are_stated_well = bookings.all_changes(earlier, (_, from, changed) => {
    to = changed else return true
    to.party.all(new => {
      rule(new.stated)
        or (from is some(saved)
          and saved.party.any(it => it.id == new.id and it.stated == new.stated))
    })
  })

  are_confirmed_well = bookings.all_changes(earlier, (_, from, changed) => {
    to = changed else return true
    not to.is_confirmed or to.party.all(new => {
      rule(new.booked)
        or (from is some(saved)
          and saved.is_confirmed
          and saved.party.any(it => it.id == new.id and it.booked == new.booked))
    })
  })

  are_asked_well = bookings.all_new_values(
    earlier,
    it => it.request?.wording.names,
    asked => asked.map(names => names.all(it => rule(it.name))) != false,
  )

  are_stated_well and are_confirmed_well and are_asked_well
}

// Whether each booking that was added or edited passes `rule`. One that was removed never does.
fn all_bookings(before: State, after: State, tx: saved_state.Tx, rule: fn(Change) -> Bool) -> Bool {
  after.bookings.all_changes(before.bookings, (id, _, _) => {
    change_to(before, after, tx, id) is some(change) and rule(change)
  })
}

// Whether each new event passes `rule`, which is also given what was done to that event's booking.
fn all_events(
  before: State,
  after: State,
  tx: saved_state.Tx,
  rule: fn(Change, Action) -> Bool,
) -> Bool {
  after.events.all_changes(before.events, ((id, _), _, new_event) => {
    event = new_event else return false
    change_to(before, after, tx, id) is some(change) and rule(change, event.action)
  })
}

fn change_to(before: State, after: State, tx: saved_state.Tx, id: Str) -> Change? {
  to = try after.bookings.get(id)
  from = before.bookings.get(id) else booking_rules.blank(tx.user_id, to)
  (old_airline, new_airline) =
    (before.airlines.get(from.airline_id), after.airlines.get(to.airline_id))
  Change {
    from,
    to,
    user_id: tx.user_id,
    rank: tx.role,
    limit: old_airline?.limit,
    airline_names: (old_airline?.name, new_airline?.name),
  }
}

pub proof fn no_reference_is_held_at_first() { claim references.are_held_once(State {}) }
