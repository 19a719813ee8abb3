// Reads a name such as "John Paul/Smith".
pub fn named(text: Str) -> Name {
  (given, family) = text.cut('/')
  Name { given, family: family else panic("a name needs a slash") }
}

expect named("  José  María /Núñez").full() == "José María Núñez"
expect named("\u{202e}aidaN\u{202c}/Smith").full() == "aidaN Smith"
expect named("  José  María /Núñez").on_ticket() == "NUNEZ/JOSE MARIA"
expect named("Þóra/Weiß-O’Neil").on_ticket() == "WEISS-O'NEIL/THORA"
expect named("Zoe\u{308}/Łęcka").on_ticket() == "LECKA/ZOE"

expect named(" Ann /Lee").is_written_as(named("Ann/Lee"))
expect not named("Zoë/Lee").is_written_as(named("Zoe/Lee"))
expect not named("Ann May/Lee").is_written_as(named("Ann/May Lee"))

expect bare_letters("St. John-O’Néil") == "STJOHNONEIL".bytes

expect spelled_words("St. John - O’Néil-").map(word => word.utf8_lossy())
  == ["ST.", "JOHN", "O'NEIL"]

test "a name has Latin letters, and nothing that could hide among them" {
  expect is_name_part(each("O", "Nguyễn", "St. John", "Søren", "Işık"))
  expect not is_name_part(each("", " ", "-.", "R2D2", "Ann/Lee", "Iv\u{430}n", "A\u{200b}nn", "李"))
}

expect is_name_part("é".repeat(60)) and not is_name_part("e".repeat(61))
