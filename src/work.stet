// When the desk last worked on a booking, and who did.
import server/backend { User }
import ./access
import ./account
import ./booking_rules { Change }
import ./history_rules
import ./records { Action }
import ./roles { Role }
import ./state { State }

pub data Work { at: Moment, by: Text }

// A note is work too, but only the desk may know of one. Claims in main.stet say who may call this.
pub fn last_for_desk(db: State, user: User, id: Str) -> Work? {
  claim if succeeds { is_last_for_desk(db, id, result) }

  recorded = last_in_history(db, id)
  note = access.notes(db, user, id).max_by(it => it.at) else return recorded
  if recorded is some(work) and work.at > note.at { return recorded }
  Work { at: note.at, by: account.name_of(db, note.by_id) }
}

// What the traveler is told. It goes by an index, since lists ask this of every booking, and a
// history can be long.
pub fn last_in_history(db: State, id: Str) -> Work? {
  claim is_last_in_history(db, id, result)

  latest = db.events.all_by(it => it.worked_at).under(id).reversed().limit(1).values()
  event = try latest.first()
  Work { at: event.at, by: account.name_of(db, event.by_id) }
}

// The work is in this booking's history, and nothing there is later. With none, there's no work.
pub spec fn is_last_in_history(db: State, id: Str, last: Work?) -> Bool {
  (if last is some(work) { work.is_in_history(db, id) }) and covers_history(db, id, last)
}

// The same, for its history and its notes together.
pub spec fn is_last_for_desk(db: State, id: Str, last: Work?) -> Bool {
  (if last is some(work) { work.is_in_history(db, id) or work.is_in_notes(db, id) })
    and covers_history(db, id, last)
    and covers_notes(db, id, last)
}

spec fn Work.is_in_history(self, db: State, id: Str) -> Bool {
  any number: Int {
    db.events.row((id, number)) is some(event)
      and event.action.is_work()
      and @at == event.at
      and @by == (db.names.row(event.by_id) else "")
  }
}

spec fn covers_history(db: State, id: Str, last: Work?) -> Bool {
  every number: Int {
    if db.events.row((id, number)) is some(event) and event.action.is_work() {
      last is some(work) and work.at >= event.at
    }
  }
}

spec fn Work.is_in_notes(self, db: State, id: Str) -> Bool {
  any number: Int {
    db.note(id, number) is some(note)
      and @at == note.at
      and @by == (db.names.row(note.by_id) else "")
  }
}

spec fn covers_notes(db: State, id: Str, last: Work?) -> Bool {
  every number: Int {
    if db.note(id, number) is some(note) { last is some(work) and work.at >= note.at }
  }
}

// `State.rules` holds every event to these rules. So whatever a booking's traveler does isn't work,
// whatever their rank, and whatever anyone else does is, and takes staff.
pub proof fn only_the_desk_works(change: Change, action: Action, now: Moment) {
  require history_rules.tells_the_change(change, action, now)
    and booking_rules.protects_original(change)
    and booking_rules.protects_wording(change)
    and booking_rules.protects_request(change)
    and booking_rules.protects_handover(change)
  claim action.is_work() == (change.user_id != change.from.traveler_id)
  claim if action.is_work() { change.rank >= Role.agent.rank() }
}
