import ./party { asked_of, party_of }

// Each requested name's label and count, and whom it resembles.
fn judge(booked: [Str], wanted: [Str], limit: Int = 3) -> List<Text> {
  (party, asked) = (party_of(booked), asked_of(wanted))
  asked.map(it => {
    found = measure(party, asked, party[it.passenger], it.name, limit)
    whom = found.resembles.map(other => " {other.likeness.name} {other.passenger}") else ""
    "{found.label.name} {found.edits}{whom}"
  })
}

test "the limit applies to each name separately" {
  booked = ["Luca/Rosi", "Anna/Rosi", "Pietro/Rosi", "Sofia/Rosi"]
  wanted = ["Luca/Rossi", "Anna/Rossi", "Pietro/Rossi", "Sofia/Rossi"]
  expect judge(booked, wanted, limit: each(1, 3)) == List.filled(4, "spelling 1")
  expect judge(["Maria/Larsen>Maria/Larson", "Tom/Larsen"], ["Marco/Carson", "Tom/Larson"])
    == ["larger 4", "spelling 1"]
}

test "a spelling fix that's closer to another passenger is a larger change, but a tie isn't" {
  expect judge(["Mario/Rossi", "Maria/Rossi"], ["Maria/Rossi"]) == ["larger 1 first_booked 1"]
  expect judge(["Mario/Rossi", "Maria/Rossi"], ["Marie/Rossi"]) == ["spelling 1"]

  booked = ["Mario/Rosi", "Maria/Rosi"]
  expect judge(booked, ["Maria/Rossi", "Mario/Rossi"]) == ["larger 2 closer 1", "larger 2 closer 0"]
  expect judge(booked, ["Mario/Rossi", "Maria/Rossi"]) == ["spelling 1", "spelling 1"]
}

test "a name that another passenger has, had or asks for is a larger change" {
  expect judge(["Jon/Lee", "Jan/Lee"], ["Joan/Lee", " JOÁN/lee"])
    == ["larger 1 requested 1", "larger 1 requested 0"]
  expect judge(["Jon/Lee", "Jan/Lee"], ["Joan/Lee"]) == ["spelling 1"]
  expect judge(["Jon/Lee>Joan/Lee", "Jan/Lee"], ["", "Joan/Lee"]) == ["larger 1 current 0"]
  expect judge(["Jon/Lee>Joan/Lee", "Jan/Lee"], ["", "Jon/Lee"]) == ["larger 1 first_booked 0"]
}

test "a swap or a middle name that has another's words is larger, and then counts letters" {
  expect judge(["John/Smith", "John Paul/Smith"], ["John Paul/Smith"])
    == ["larger 5 first_booked 1"]
  expect judge(["Rossi/Mario", "Luca/Rossi"], ["Mario/Rossi"]) == ["swapped_order 0"]
  expect judge(["Rossi/Mario", "Mario/Rossi"], ["Mario/Rossi"]) == ["larger 10 first_booked 1"]
  expect judge(["Rossi/Mario", "Rossi/Mario"], ["Mario/Rossi"]) == ["larger 10 first_booked 1"]

  // A word that comes twice isn't the same as one that comes once.
  expect judge(["Wei/Chen", "Wei/Chen"], ["Wei Wei/Chen"]) == ["middle_name 0"]
}

test "a middle name is larger within two edits of a name first booked, if its own is further" {
  limit = each(0, 3, 9)
  for (other, wanted, judged) in [
    ("John Saul/Smith", "John Paul/Smith", "larger 5 closer 1"),
    ("John Saul/Smyth", "John Paul/Smith", "larger 5 closer 1"),
    ("Joan Saul/Smyth", "John Paul/Smith", "middle_name 0"),
    ("John B/Smith", "John P/Smith", "larger 2 closer 1"),
    ("Joan B/Smith", "John P/Smith", "middle_name 0"),
    ("John/Smith>John Saul/Smith", "John Paul/Smith", "middle_name 0"),
  ] {
    expect judge(["John/Smith", other], [wanted], limit: limit) == [judged]
  }

  expect judge(["Rossi/Mario", "Maria/Rossi"], ["Mario/Rossi"], limit: limit) == ["swapped_order 0"]
}

test "of two with one name, either can have it respelled, but not just its accents" {
  expect judge(["Jon/Lee", "Jon/Lee"], ["", "John/Lee"]) == ["spelling 1"]
  expect judge(["Jon/Lee", "Jon/Lee"], ["", "Jón/Lee"]) == ["larger 0 first_booked 0"]
}

test "the passenger who's named is one whose name it is, or else the closest" {
  expect judge(["Maria/Rosi", "Marie/Rossi", "Marie/Rossa"], ["Marie/Rossa"])
    == ["larger 3 first_booked 2"]
  expect judge(["Maria/Rosi", "Marie/Rosi", "Marie/Rossi"], ["Marie/Rossa"])
    == ["larger 3 closer 2"]
  expect judge(["Mario/Rosi", "Rossi/Mario", "Mario/Rossi"], ["Mario/Rossi"])
    == ["larger 1 first_booked 2"]
  expect judge(["Mary/Smith", "Mary Anna/Smith", "Mary/Anne Smith"], ["Mary Anne/Smith"])
    == ["larger 5 first_booked 2"]
  expect judge(["Luca/Rosi", "Giulia/Rosi"], ["Giulia/Rosi"]) == ["larger 4"]
}

// The claims take a name's words as they're found, so this writes them out in every way.
table Break | text: Str {
  space     | " "
  hyphen    | "-"
  period    | "."
  both      | ". "
}

type Word = maria | garcia | lopez
type Place = Int where 0 <= it <= 2

fn written(first: Place, is_reversed: Bool, has_two_given: Bool, between: Break) -> Text {
  words = List.filled_by(3, i => Word.all[(first + if is_reversed { 3 - i } else { i }) % 3].name)
  (left, right) = if has_two_given { (between.text, "/") } else { ("/", between.text) }
  "{words[0]}{left}{words[1]}{right}{words[2]}"
}

test "another passenger's words are theirs, however they're ordered or split" (
  first: Place,
  is_reversed: Bool,
  has_two_given: Bool,
  between: Break,
) {
  theirs = written(first, is_reversed, has_two_given, between)

  // By themselves, these are a middle name, a swap and a spelling fix.
  for own in ["Maria/Lopez", "Garcia Maria/Lopez", "Maria Garcia/Lopes"] {
    expect not judge([own], ["Maria Garcia/Lopez"])[0].starts_with("larger")
    for (other, asked, likeness) in [
      ("{theirs}>Bo/Ek", "", "first_booked"),
      ("Bo/Ek>{theirs}", "", "current"),
      ("Bo/Ek", theirs, "requested"),
    ] {
      found = judge([own, other], ["Maria Garcia/Lopez", asked])[0]
      expect found.starts_with("larger") and found.ends_with(" {likeness} 1")
    }
  }
}
