// When the desk last worked on a booking, and who did.
import server/backend { User }
import ./access
import ./account
import ./state { State }

pub data Work { at: Moment, by: Text }

// A note is work too, but only the desk may know of one. Claims in main.stet say who may call this.
pub fn last_for_desk(db: State, user: User, id: Str) -> Work? {
  recorded = last_in_history(db, id)
  note = access.notes(db, user, id).max_by(it => it.at) else return recorded
  if recorded is some(work) and work.at > note.at { return recorded }
  Work { at: note.at, by: account.name_of(db, note.by_id) }
}

// What the traveler is told. It goes by an index, since lists ask this of every booking, and a
// history can be long.
pub fn last_in_history(db: State, id: Str) -> Work? {
  claim is_last_in_history(db, id, result)

  latest = db.events.all_by(it => it.worked_at).under(id).reversed().limit(1).values()
  event = try latest.first()
  Work { at: event.at, by: account.name_of(db, event.by_id) }
}

// The work is in this booking's history, and nothing there is later. With none, there's no work.
pub spec fn is_last_in_history(db: State, id: Str, last: Work?) -> Bool {
  (if last is some(work) { work.is_in_history(db, id) }) and covers_history(db, id, last)
}

spec fn Work.is_in_history(self, db: State, id: Str) -> Bool {
  any number: Int {
    db.events.row((id, number)) is some(event)
      and event.action.is_work()
      and @at == event.at
      and @by == (db.names.row(event.by_id) else "")
  }
}

spec fn covers_history(db: State, id: Str, last: Work?) -> Bool {
  every number: Int {
    if db.events.row((id, number)) is some(event) and event.action.is_work() {
      last is some(work) and work.at >= event.at
    }
  }
}
