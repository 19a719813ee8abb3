// The desk's private notes on a booking, and the way to hand it to a supervisor with one.
import icons { Icon }
import widgets/dialog
import widgets/relative_time { RelativeTime }
import ../../src/notes { ShownNote }

pub view NotesCard(id: Str, written: [ShownNote], may_write: Bool) {
  <div class="card stack notes">
    <hgroup>
      <h2><Icon name={icons.lock}/>" Desk notes"</h2>
      <p>"The traveler can't see these."</p>
    </hgroup>
    if written.is_empty() and not may_write {
      <p class="muted">"There are no notes on this booking."</p>
    }
    for i, note in written key i {
      <div>
        <p class="note">{note.text}</p>
        <small class="muted">"{note.by} · " <RelativeTime at={note.at} is_past={true}/></small>
      </div>
    }
    if may_write {
      <form
        data-never-store=""
        on.submit={
          await Server.notes.add(id, form)
          form.reset()
        }
      >
        <div>
          <textarea
            name="text"
            aria-label="New note"
            placeholder="Write a note"
            required
          ></textarea>
        </div>
        <button>"Add note"</button>
      </form>
    }
  </div>
}

pub view HandOver(id: Str) {
  var is_open = false

  <button class="ghost" on.click={@is_open = true}>
    <Icon name={icons.flag}/>"Hand to a supervisor"
  </button>
  if @is_open {
    <dialog.Dialog aria-label="Hand over this booking" on.close={@is_open = false}>
      <form data-never-store="" on.submit={await Server.notes.refer(id, form)}>
        <h2>"Hand over this booking"</h2>
        <div>
          <label>
            "What should the supervisor look at?" <textarea name="text" required></textarea>
          </label>
          <small class="muted">"This goes in the desk notes, which the traveler can't see."</small>
        </div>
        <footer>
          <button class="primary">"Hand over"</button>
          <button type="button" on.click={@is_open = false}>"Cancel"</button>
        </footer>
      </form>
    </dialog.Dialog>
  }
}
