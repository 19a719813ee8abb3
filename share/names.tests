import unicode

// Reads a name such as "John Paul/Smith".
pub fn named(text: Str) -> Name {
  (given, family) = text.cut('/')
  Name { given, family: family else panic("a name needs a slash") }
}

expect named("  José  María /Núñez").full() == "José María Núñez"
expect named("\u{202e}aidaN\u{202c}/Smith").full() == "aidaN Smith"
expect named("  José  María /Núñez").on_ticket() == "NUNEZ/JOSE MARIA"
expect named("Þóra/Weiß-O’Neil").on_ticket() == "WEISS-O'NEIL/THORA"
expect named("Zoe\u{308}/Łęcka").on_ticket() == "LECKA/ZOE"

expect named(" Ann /Lee").is_written_as(named("Ann/Lee"))
expect not named("Zoë/Lee").is_written_as(named("Zoe/Lee"))
expect not named("Ann May/Lee").is_written_as(named("Ann/May Lee"))

expect bare_letters("St. John-O’Néil") == "STJOHNONEIL".bytes

expect spelled_words("St. John - O’Néil-A.J.").map(word => word.utf8_lossy())
  == ["ST", "JOHN", "O'NEIL", "A", "J"]

test "a name has Latin letters, and nothing that could hide among them" {
  expect is_name_part(each("O", "Nguyễn", "St. John", "Søren", "Işık"))
  expect not is_name_part(each("", " ", "-.", "R2D2", "Ann/Lee", "Iv\u{430}n", "A\u{200b}nn", "李"))
}

expect is_name_part("é".repeat(60)) and not is_name_part("e".repeat(61))

// A word as it might be typed, and whether it's a title.
table Word | text: Str | is_title: Bool {
  mr       | "Mr"      | true
  mrs      | "MRS"     | true
  ms       | "ms"      | true
  miss     | "Míss"    | true
  mstr     | "mStR"    | true
  mx       | "Mx"      | true
  dr       | "Dr"      | true
  m        | "M"       | false
  r        | "R"       | false
  missy    | "Missy"   | false
  amr      | "Amr"     | false
  dre      | "Dr'e"    | false
  prof     | "Prof"    | false
}

type Words = List<Word> where 1 <= it.size <= 4

test "a title is found wherever it stands among the given names, and nowhere else" (
  given: Words,
  family: Word,
) {
  (joint, ending) = (each(" ", "-", ".", ". ", " – "), each("", "."))
  name = named("{given.map(word => word.text).join(joint)}{ending}/{family.text}")
  expect name.has_title() == given.any(word => word.is_title)
}

// Each character that a name may have, between two letters.
fn names_with_each_character() -> List<Name> {
  var found = List<Name>()
  for code in 0..=0x10ffff {
    c = Char.of(u32(code)) else continue
    if is_name_part("A{c}b") { found.push(Name { given: "A{c}b", family: "Lee" }) }
  }

  found
}

// This goes by Unicode's own tables, and not by the list of accents in names.stet.
test "whatever a name has in it, nothing is shown that's invisible, foreign or an uncounted letter" {
  set_time_limit(2m)
  alphabetic = unicode.property_ranges("Alphabetic") else never
  for name in names_with_each_character() {
    expect name.hides_nothing() == (name.full().char_count() == "{name.given} Lee".char_count())
    for c in name.full().chars {
      is_alphabetic = alphabetic.chunks(2).any(range => range[0] <= Int(c) <= range[1])
      expect not unicode.is_default_ignorable(c)
      expect unicode.script(c) is :latin | :common | :inherited
      expect not is_alphabetic or not letters("{c}").is_empty()
    }
  }
}

test "a Latin letter keeps its accents, even if they're typed apart from it" {
  set_time_limit(2m)
  for name in names_with_each_character() {
    if name.given.chars.list().all(c => unicode.script(c) is :latin) {
      apart = Name { ..name, given: unicode.nfd(name.given) }
      expect apart.hides_nothing() and apart.full() == unicode.nfd("{name.given} Lee")
    }
  }
}
