import ../../share/names { Name }

// The given names' top row and bottom row, with a bar wherever a line may break.
fn breaks(from: Str, to: Str) -> (Text, Text) {
  found = given_runs(from, to)
  (
    found.map(run => run.map(it => it.top.letter).join("")).join("|"),
    found.map(run => run.map(it => it.bottom.letter).join("")).join("|"),
  )
}

fn given_runs(from: Str, to: Str) -> List<List<Column>> {
  runs(tiles.lay_out(Name { given: from, family: "Lee" }, Name { given: to, family: "Lee" }).given)
}

expect breaks("Maria Guadalup", "Maria Guadalupe") == ("MARIA| |GUADALUP", "MARIA| |GUADALUPE")
expect breaks("Maryann", "Mary Ann") == ("MARYANN", "MARY ANN")
expect breaks("Ana-Guadalupe", "Ana-Guadalupe").0 == "ANA|-|GUADALUPE"
expect breaks("Maximilianos", "Maximilianus").0 == "MAXIMILIANOS"
expect breaks("Maximilianosa", "Maximilianusa").0 == "M|A|X|I|M|I|L|I|A|N|O|S|A"

table Word | text: Str {
  li       | "LI"
  ana      | "ANA"
  nine     | "GUADALUPE"
  twelve   | "MAXIMILIANOS"
  another  | "CHRISTOPHERA"
  long     | "WOLFESCHLEGELSTEIN"
}

type Words = List<Word> where 1 <= it.size <= 3

test "no short word is split, no run is too wide, and no letter is lost" (from: Words, to: Words) {
  (booked, wanted) =
    (from.map(it => Text(it.text)).join(" "), to.map(it => Text(it.text)).join(" "))
  expect given_runs(booked, wanted).all(run => run.size <= 16)
  (top, bottom) = breaks(booked, wanted)
  for (row, name) in [(top, booked), (bottom, wanted)] {
    expect row.replace("|", "") == name
    for word in row.split(' ') {
      expect word.replace("|", "").size > 12 or not word.trim_chars("|").has('|')
    }
  }
}
