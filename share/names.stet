// A passenger's name, and the form in which names are compared.
import text_search

pub type NamePart = Text
  where is_name_part(it), "Use the passport's Latin letters, and no more than 60."

// `given` has the first name and any middle names.
pub data Name { given: NamePart, family: NamePart }

pub fn Name.full(self) -> Text { "{tidy(@given)} {tidy(@family)}" }

// The name as a ticket has it, such as "SMITH/JOHN PAUL".
pub fn Name.on_ticket(self) -> Text {
  "{letters(@family).utf8_lossy()}/{letters(@given).utf8_lossy()}"
}

// Whether the names are written alike, accents and all, apart from extra spaces.
pub fn Name.is_written_as(self, other: Name) -> Bool {
  tidy(@given) == tidy(other.given) and tidy(@family) == tidy(other.family)
}

// The words of a name, in capitals and without accents.
pub fn words(part: Str) -> List<Text> {
  // Folding leaves the Icelandic thorn alone, which a passport writes as TH.
  plain = text_search.fold(part).replace("þ", "th").upper_ascii()
  plain.words().list().map(word => Text(word))
}

// The characters that edits are counted on. In a NamePart, each is one byte.
pub fn letters(part: Str) -> List<u8> { words(part).join(" ").into_bytes() }

const punctuation = ascii_set(" -'.")

// What ends a word, for a spelling fix and wherever a screen may break a name.
pub const word_breaks = ascii_set(" -.")

pub fn is_letter(c: u8) -> Bool { c is 'A'..='Z' }

// The letters without any spaces, hyphens, apostrophes or periods.
pub fn bare_letters(part: Str) -> List<u8> { letters(part).filter(is_letter) }

// The words that a spelling fix is judged by. Unlike `words`, this splits "Wei-Ming" and "A.J." in
// two.
pub fn spelled_words(part: Str) -> List<List<u8>> {
  tested claim every word in result {
    not word.has(' ') and not word.has('-') and not word.has('.')
  }

  letters(part).split_in(word_breaks).filter(word => not word.is_empty()).map(word => word.list())
}

// Other alphabets are refused, since a Cyrillic "а" would pass for a Latin one on an agent's
// screen.
pub fn is_name_part(part: Str) -> Bool {
  if part.char_count() > 60 { return false }
  plain = letters(part)
  plain.any(c => c is 'A'..='Z') and plain.all(c => c is 'A'..='Z' or punctuation.has(c))
}

// Whether all that's written in the name is counted, apart from accents. A NamePart can't demand
// this, since earlier builds saved names that lack it.
pub fn Name.hides_nothing(self) -> Bool {
  for c in "{@given}{@family}".chars {
    if is_hidden(c) { return false }
  }

  true
}

const titles: List<Text> = ["MR", "MRS", "MS", "MISS", "MSTR", "MX", "DR"]

// Whether one of the given names is a title, which would pass for the first name. Earlier builds
// saved such names too.
pub fn Name.has_title(self) -> Bool {
  spelled_words(@given).any(word => titles.any(title => title.bytes == word))
}

// Folding drops more than accents, such as the marks that have a screen draw Aidan as Nadia.
fn is_hidden(c: Char) -> Bool { text_search.fold("{c}").is_empty() and not is_accent(c) }

// Unicode's combining accents, without the Greek ones, the invisible one and the tiny letters.
fn is_accent(c: Char) -> Bool { c is '\u{300}'..='\u{341}' | '\u{350}'..='\u{362}' }

// The text without extra spaces, or anything that's hidden in it.
fn tidy(part: Str) -> Text {
  var visible = ""
  for c in part.chars {
    if not is_hidden(c) { visible.push_char(c) }
  }

  visible.words().list().join(" ")
}
