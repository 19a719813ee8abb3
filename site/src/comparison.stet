// Two names on a departure board, with the letters that differ lit up, and the count of edits.
import ../../share/changes { Label, Measure, Objection }
import ../../share/names { Name }
import ../../share/party { Passenger }
import ../../share/resemblance { Likeness }
import ./passengers
import ./tiles { Column, Tile }
import ./wrapping

pub view Comparison(booked: Name, wanted: Name, is_by_letter: Bool = false) {
  live board = tiles.lay_out(booked, wanted, is_by_letter: is_by_letter)

  <div
    class="board"
    role="img"
    aria-label="First booked as {booked.full()}, requested as {wanted.full()}"
  >
    <div class="legend"><span>"First booked"</span><span>"Requested"</span></div>
    <div class="parts">
      <Part title="Given names" columns={@board.given}/>
      <Part title="Family name" columns={@board.family}/>
    </div>
  </div>
}

view Part(title: Str, columns: [Column]) {
  <div class="part">
    <small>{title}</small>
    <div class="letters">
      for i, run in wrapping.runs(columns) key i {
        <span class="run">
          for j, column in run key j {
            <span class="pair"><Flap tile={column.top}/><Flap tile={column.bottom}/></span>
          }
        </span>
      }
    </div>
  </div>
}

view Flap(tile: Tile) { <b class="flap mark-{tile.mark.name}">{tile.letter}</b> }

pub view LabelBadge(label: Label) {
  <span class="badge" class.success={label is not :larger} class.danger={label is :larger}>
    {label.title}
  </span>
}

// The label, the count against the limit, and the reason.
pub view Verdict(booked: Name, wanted: Name, measure: Measure, airline: Str, party: [Passenger]) {
  live edits = tiles.describe_edits(booked, wanted)

  <div class="verdict">
    <div class="row"><LabelBadge label={measure.label}/><Tally measure={measure}/></div>
    <p>{reason(booked, wanted, measure, airline, party)}</p>

    // Past a dozen, a list of edits says less than the board does.
    if 0 < measure.edits <= 12 {
      <ol class="edits" aria-label="Edits">
        for i, description in @edits key i { <li>{description}</li> }
      </ol>
    }
  </div>
}

// A pip for each edit that the airline allows, and a red one for each of the first few beyond.
pub view Tally(measure: Measure) {
  live beyond = (measure.edits - measure.limit).clamp(0, 4)

  if measure.label is :spelling | :larger {
    <span class="tally">
      <span class="pips" aria-hidden="true">
        for i in 0..measure.limit { <i class.used={i < measure.edits}></i> }
        for _ in 0..@beyond { <i class="over"></i> }
      </span>
      "{measure.edits.with_noun("edit", "edits")}, limit {measure.limit}"
    </span>
  } else {
    <span class="tally muted">"No letters respelled"</span>
  }
}

fn reason(booked: Name, wanted: Name, measure: Measure, airline: Str, party: [Passenger]) -> Text {
  if measure.resembles is some(other) {
    whom = "{passengers.title(party, other.passenger).lower_ascii()}, {other.booked.full()}"
    return "This resembles {whom}, {how_alike(other.likeness)}."
  }

  match measure.label {
    :swapped_order => "These are the names that were booked, in a different order."
    :middle_name => "One middle name is added, and the rest stays as it was booked."
    :spelling if measure.edits == 0 =>
      "On a ticket this reads as it was first booked. Capitals and accents don't count."
    :spelling => "This is within what {airline} accepts as a spelling fix."
    :larger if measure.edits > measure.limit =>
      "This is more than {airline} accepts as a spelling fix."
    :larger => match changes.objection(booked, wanted) {
      some(found) => "This is within the limit, but {explain(found)}."

      // A closed request keeps its label, even if the rule has been loosened since.
      none => "This was within the limit, but didn't count as a spelling fix."
    }
  }
}

table explain(objection: Objection) -> Str {
  :mostly_replaced    => "it rewrites more than half of a name"
  :added_or_dropped   => "it adds or drops a name"
  :mostly_punctuation => "it changes too much spacing or punctuation for so short a name"
}

table how_alike(likeness: Likeness) -> Str {
  :first_booked => "who was first booked with this name"
  :current      => "who has been corrected to this name"
  :requested    => "who asks for this name too"
  :closer       => "whose name first booked is fewer edits away"
}
