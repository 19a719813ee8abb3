// A passenger's name, and the form in which names are compared.
import text_search

pub type NamePart = Text
  where is_name_part(it), "Use the passport's Latin letters, and no more than 60."

// `given` has the first name and any middle names.
pub data Name { given: NamePart, family: NamePart }

pub fn Name.full(self) -> Text { "{tidy(@given)} {tidy(@family)}" }

// The name as a ticket has it, such as "SMITH/JOHN PAUL".
pub fn Name.on_ticket(self) -> Text {
  "{letters(@family).utf8_lossy()}/{letters(@given).utf8_lossy()}"
}

// Whether the names are written alike, accents and all, apart from extra spaces.
pub fn Name.is_written_as(self, other: Name) -> Bool {
  tidy(@given) == tidy(other.given) and tidy(@family) == tidy(other.family)
}

// The words of a name, in capitals and without accents.
pub fn words(part: Str) -> List<Text> {
  // Folding leaves the Icelandic thorn alone, which a passport writes as TH.
  plain = text_search.fold(part).replace("þ", "th").upper_ascii()
  plain.words().list().map(word => Text(word))
}

// The characters that edits are counted on. In a NamePart, each is one byte.
pub fn letters(part: Str) -> List<u8> { words(part).join(" ").into_bytes() }

const punctuation = ascii_set(" -'.")
const word_breaks = ascii_set(" -")

pub fn is_letter(c: u8) -> Bool { c is 'A'..='Z' }

// The letters without any spaces, hyphens, apostrophes or periods.
pub fn bare_letters(part: Str) -> List<u8> { letters(part).filter(is_letter) }

// The words that a spelling fix is judged by. Unlike `words`, this splits "Wei-Ming" in two.
pub fn spelled_words(part: Str) -> List<List<u8>> {
  letters(part).split_in(word_breaks).filter(word => not word.is_empty()).map(word => word.list())
}

// Other alphabets are refused, since a Cyrillic "а" would pass for a Latin one on an agent's
// screen.
pub fn is_name_part(part: Str) -> Bool {
  if part.char_count() > 60 { return false }
  plain = letters(part)
  plain.any(c => c is 'A'..='Z') and plain.all(c => c is 'A'..='Z' or punctuation.has(c))
}

fn tidy(part: Str) -> Text { part.words().list().join(" ") }
