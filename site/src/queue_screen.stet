// The desk's first screen, which has every open request.
import locale
import time
import extra/data_table
import widgets/relative_time { RelativeTime }
import widgets/tabs
import ../../share/flights
import ../../src/airlines
import ../../src/queue { Waiting }
import ../../src/stages { Stage }
import ../../src/work { Work }
import ./layout { Shell }
import ./request_cells { BookingCell, ChangeCell, NamesCell }
import ./statuses { StageStatus }

table Pile    | title: Str         | stage: Stage? {
  everything  | "All"              | none
  to_confirm  | "To confirm"       | :to_confirm
  agents      | "For an agent"     | :for_agent
  supervisors | "For a supervisor" | :for_supervisor
}

fn Pile.has(self, request: Waiting) -> Bool { @stage is none or @stage == request.stage }

view QueueScreen(edit pile: Pile = :everything) at "/desk" in Shell {
  live open = await Server.queue.open()
  live listing = await Server.airlines.list()
  live in_pile = @open.filter(request => @pile.has(request))
  live columns = [
    data_table.column("wanted", "Requested name", cell_class: "wrap", also_shows: ["booked"]),
    data_table.column("reference", "Booking", also_shows: ["airline"]),
    data_table.column("change", "Change", has_data: false),
    data_table.column("stage", "Status", searchable: false),
    data_table.column("departs", "Flies"),
    data_table.column("asked_at", "Asked", cell_class: "wide-only"),
    data_table.column("worked_at", "Last worked on", cell_class: "wrap", searchable: false),
  ]
  live table = data_table.table(@in_pile, request => request.id, @columns)
  var now = Clock.now()

  // A desk's screen stays open past midnight. This wakes at each fifth minute of the clock, since
  // that's when a day can end, here or anywhere.
  task keep_time {
    loop {
      await sleep(5m - Duration.from_ms(Clock.now().ms().floor_mod(5m.ms())))
      @now = Clock.now()
    }
  }

  <title>"Open requests ({@open.size})"</title>
  <header>
    <hgroup>
      <h1>"Open requests"</h1>
      <p>"Each is measured from the name first booked. The soonest flights come first."</p>
    </hgroup>
    <div><data_table.Search table={@table}/></div>
  </header>
  if @listing.airlines.is_empty() {
    <p class="alert warning">
      <span>
        "Travelers can't ask for anything until a supervisor "
        <a href="/airlines">"adds an airline"</a> "."
      </span>
    </p>
  }
  <tabs.Tabs
    id="piles"
    aria-label="Whose turn it is"
    items={Pile.all}
    selected={@pile}
    on.select={@pile = value}
  >
    view label(choice) {
      "{choice.title} " <span class="badge">"{@open.count(request => choice.has(request))}"</span>
    }
  </tabs.Tabs>
  <tabs.Panel id="piles" class="stack">
    <data_table.Table table={@table} label="Requests" empty="Nobody is waiting here.">
      view cell(request, field) {
        match field {
          "wanted" => <NamesCell
            id={request.id}
            booked={request.booked}
            wanted={request.wanted}
            count={request.measures.size}
            was_corrected={request.was_corrected}
          />
          "reference" => <BookingCell reference={request.reference} airline={request.airline}/>
          "change" => <ChangeCell measures={request.measures}/>
          "stage" => <StageStatus stage={request.stage}/>
          "departs" => <Departure day={request.departs} now={@now}/>
          "worked_at" => <LastWork last_work={request.last_work}/>
          else => <RelativeTime at={request.asked_at} is_past={true}/>
        }
      }
    </data_table.Table>
    <data_table.Footer table={@table}/>
  </tabs.Panel>
}

view LastWork(last_work: Work?) {
  <div class="two-lines last-work">
    if last_work is some(work) {
      <span>{work.by}</span><small><RelativeTime at={work.at} is_past={true}/></small>
    } else {
      <span class="muted">"Not worked on yet"</span>
    }
  </div>
}

view Departure(day: time.Date, now: Moment) {
  <span class="departure">
    match locale.local_date(now).map(today => day.day_number() - today.day_number()) {
      _ if flights.has_departed(day, now) => <span class="muted">"Departed"</span>
      some(0) => <span class="badge danger">"Today"</span>
      some(1) => <span class="badge warning">"Tomorrow"</span>
      some(days) if days < 0 => <span class="badge danger">"{locale.date(day)}"</span>
      else => "{locale.date(day)}"
    }
  </span>
}
