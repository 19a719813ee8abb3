// What has happened to a booking, newest first.
import locale
import widgets/relative_time { RelativeTime }
import ../../share/party { Passenger }
import ../../src/records { Action, Closing, Wording }
import ../../src/shown { Entry }
import ./closings
import ./passengers

pub view History(entries: [Entry], party: [Passenger]) {
  <div class="card stack">
    <h2>"History"</h2>
    <ol class="timeline">
      for entry in entries.reversed() {
        <li class={tone(entry.action)}>
          <p class="happening">{headline(entry.action)}</p>
          if entry.action is :asked(wording) | :reworded(wording) {
            <Asked wording={wording} party={party}/>
            <small class="flight">"Flying on {locale.date(wording.departs)}"</small>
          }
          if entry.action is :confirmed(found) | :confirmed_with_airline(found, _) {
            for added in found.added { <p class="detail">"Added {added.name.full()}"</p> }
            for removed in found.removed { <p class="detail">"Removed {removed.name.full()}"</p> }
          }
          if entry.action is :confirmed_with_airline(_, airlines) {
            <p>"Airline changed from {airlines.from} to {airlines.to}"</p>
          }
          if entry.action is :closed(closing) { <Closed closing={closing} party={party}/> }
          if not remark(entry.action).is_blank() { <p class="quoted">{remark(entry.action)}</p> }
          <small>"{entry.by} · " <RelativeTime at={entry.at} is_past={true}/></small>
        </li>
      }
    </ol>
  </div>
}

view Asked(wording: Wording, party: [Passenger]) {
  if passengers.is_alone(party, wording.names.map(it => it.passenger)) { return }
  for asked in wording.names.sorted_by(it => it.passenger) {
    <p class="detail">"{passengers.title(party, asked.passenger)}: {asked.name.full()}"</p>
  }
}

view Closed(closing: Closing, party: [Passenger]) {
  for name in closing.names {
    if not passengers.is_alone(party, closing.names.map(it => it.passenger)) {
      <p class="detail">
        "{passengers.change(party, name)}, {closings.outcome_for(closing, name.passenger).name}"
      </p>
    }
    if name.measure is some(measure) {
      <small class="measured">
        {measure.label.title}
        if measure.edits > 0 {
          ", {measure.edits.with_noun("edit", "edits")} from the name first booked"
        }
      </small>
    }
  }
}

fn headline(happened: Action) -> Text {
  match happened {
    :asked(wording) => "Asked for {passengers.summary(wording.names.map(it => it.name))}"
    :reworded(wording) =>
      "Reworded, asking for {passengers.summary(wording.names.map(it => it.name))}"
    :confirmed(found) | :confirmed_with_airline(found, _) =>
      "Confirmed as first booked: {found.party.map(it => it.name.full()).join(", ")}"
    :unconfirmed => "Confirmation undone"
    :referred => "Handed to a supervisor"
    :closed(closing) => {
      wanted = passengers.summary(closing.names.map(it => it.wanted))
      match closing.outcome {
        :approved => "Approved {wanted}"
        :partly_approved => "Partly approved {wanted}"
        :declined => "Declined {wanted}"
        :withdrawn => "Withdrew {wanted}"
      }
    }
  }
}

fn remark(happened: Action) -> Text {
  match happened {
    :asked(wording) | :reworded(wording) => wording.message
    :closed(closing) => closing.reply
    else => ""
  }
}

fn tone(happened: Action) -> Literal {
  match happened {
    :closed(closing) if closing.outcome is :approved => "approved"
    :closed(closing) if closing.outcome is :partly_approved => "partly-approved"
    :closed(closing) if closing.outcome is :declined => "declined"
    else => ""
  }
}
