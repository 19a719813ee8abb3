// What has happened to a booking, newest first.
import locale
import widgets/relative_time { RelativeTime }
import ../../src/records { Action }
import ../../src/shown { Entry }

pub view History(entries: [Entry]) {
  <div class="card stack">
    <h2>"History"</h2>
    <ol class="timeline">
      for entry in entries.reversed() {
        <li class={tone(entry.action)}>
          <p class="happening">{headline(entry.action)}</p>
          if entry.action is :asked(wording) | :reworded(wording) {
            <small class="flight">"Flying on {locale.date(wording.departs)}"</small>
          }
          if entry.action is :confirmed_with_airline(_, airlines) {
            <p>"Airline changed from {airlines.from} to {airlines.to}"</p>
          }
          if entry.action is :closed(closing) and closing.measure is some(measure) {
            <small class="measured">
              {measure.label.title}
              if measure.edits > 0 {
                ", {measure.edits.with_noun("edit", "edits")} from the name first booked"
              }
            </small>
          }
          if not remark(entry.action).is_blank() { <p class="quoted">{remark(entry.action)}</p> }
          <small>"{entry.by} · " <RelativeTime at={entry.at} is_past={true}/></small>
        </li>
      }
    </ol>
  </div>
}

fn headline(happened: Action) -> Text {
  match happened {
    :asked(wording) => "Asked for {wording.name.full()}"
    :reworded(wording) => "Reworded, asking for {wording.name.full()}"
    :confirmed(name) | :confirmed_with_airline(name, _) =>
      "Confirmed as first booked: {name.full()}"
    :unconfirmed => "Confirmation undone"
    :referred => "Handed to a supervisor"
    :closed(closing) => match closing.outcome {
      :approved => "Approved {closing.wanted.full()}"
      :declined => "Declined {closing.wanted.full()}"
      :withdrawn => "Withdrew {closing.wanted.full()}"
    }
  }
}

fn remark(happened: Action) -> Text {
  match happened {
    :asked(wording) | :reworded(wording) => wording.message
    :closed(closing) => closing.reply
    else => ""
  }
}

fn tone(happened: Action) -> Literal {
  match happened {
    :closed(closing) if closing.outcome is :approved => "approved"
    :closed(closing) if closing.outcome is :declined => "declined"
    else => ""
  }
}
