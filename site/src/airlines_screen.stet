// Each airline's limit. Supervisors add airlines and change them here.
import editing { Draft }
import icons { Icon }
import extra/data_table
import widgets/dialog
import ../../src/airlines { Airline, ListedAirline }
import ./layout { Field, Shell }

view AirlinesScreen() at "/airlines" in Shell {
  live listing = await Server.airlines.list()
  live columns = [
    data_table.column("details.name", "Airline"),
    data_table.column("details.limit", "Limit for a spelling fix"),
    data_table.actions_column("Actions", 80),
  ]
  live table = data_table.table(@listing.airlines, airline => airline.id, @columns, is_paged: false)
  var is_adding = false
  var edited_id: Text? = none

  <title>"Airlines"</title>
  <header>
    <hgroup>
      <h1>"Airlines"</h1>
      <p>"A spelling fix that takes more edits than its airline allows goes to a supervisor."</p>
    </hgroup>
    if @listing.may_edit {
      <button class="primary" on.click={@is_adding = true}>
        <Icon name={icons.plus}/>
        "Add an airline"
      </button>
    }
  </header>
  <data_table.Table
    table={@table}
    label="Airlines' limits"
    empty="No airlines yet. Travelers can ask for corrections once there's one."
  >
    view cell(airline, field) {
      match field {
        "details.name" => <strong>{airline.details.name}</strong>
        "details.limit" => <span class="limit">
          {airline.details.limit.with_noun("edit", "edits")}
        </span>
        else => if @listing.may_edit {
          <button
            class="small"
            aria-label="Edit {airline.details.name}"
            on.click={@edited_id = airline.id}
          >
            "Edit"
          </button>
        }
      }
    }
  </data_table.Table>
  if @is_adding { <NewAirline on.close={@is_adding = false}/> }
  if @listing.airlines.first_where(it => it.id == @edited_id) is some(airline) {
    <AirlineEditor airline={airline} on.close={@edited_id = none}/>
  }
}

view NewAirline(on.close) {
  var draft = Draft<Airline>.blank().preset((edit new) => new.limit.set(3))

  <dialog.Dialog aria-label="New airline" on.close={on.close()}>
    <form
      edits={edit @draft}
      key={1}
      on.submit={
        _ = await Server.airlines.add(form)
        on.close()
      }
    >
      <h2>"New airline"</h2>
      <AirlineFields airline={edit @draft} on.cancel={on.close()}/>
    </form>
  </dialog.Dialog>
}

view AirlineEditor(airline: ListedAirline, on.close) {
  var draft = Draft.of(airline.details)

  <dialog.Dialog aria-label="Edit an airline" on.close={on.close()}>
    <form
      edits={edit @draft}
      key={airline.id}
      on.submit={
        await Server.airlines.update(airline.id, form)
        on.close()
      }
    >
      <h2>{airline.details.name}</h2>
      <p class="muted">"A new limit applies at once to the requests that are open."</p>
      <AirlineFields airline={edit @draft} on.cancel={on.close()}/>
    </form>
  </dialog.Dialog>
}

view AirlineFields(edit airline: Draft<Airline>, on.cancel) {
  <Field label="Airline's name" value={edit @airline.name} required/>
  <Field label="Most edits in a spelling fix" type="number" value={edit @airline.limit} required/>
  <footer>
    <button class="primary">"Save"</button>
    <button type="button" on.click={on.cancel()}>"Cancel"</button>
  </footer>
}
