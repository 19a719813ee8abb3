import random
import ./edits { fewest_edits }
import ./names { named }

fn judge(original: Str, wanted: Str, limit: Int = 3) -> (Label, Int) {
  found = measure(named(original), named(wanted), limit)
  (found.label, found.edits)
}

test "the same words in other places are a swap, whatever the limit" {
  expect judge("Chen/Wei", "Wei/Chen", limit: 0) == (:swapped_order, 0)
  expect judge("Ana Garcia/Lopez", "Ana/García López") == (:swapped_order, 0)
  expect judge("Ana/Lopez Garcia", "Ana/Garcia Lopez") == (:swapped_order, 0)
}

test "a swap can't hide anything else" {
  expect judge("Chen/Wei", each("Wen/Chen", "Wei Ming/Chen", "Chen/Chen")).0 is :larger
  expect judge("Maria Maria/Jones", "Jones Maria/Jones").0 is :larger
}

test "one new name after the first is a middle name, whatever the limit" {
  expect judge("Ann/Lee", "Ann Margaret/Lee", limit: 0) == (:middle_name, 0)
  expect judge("John/Smith", "John Paul/Smith") == (:middle_name, 0)
  expect judge("Ann May/Lee", each("Ann Rose May/Lee", "Ann May Rose/Lee")) == (:middle_name, 0)
}

test "a hyphen or a period that stands alone is counted, and isn't a middle name" {
  wanted = each("Mary - Ann/Lee", "Mary Ann ./Lee")
  expect judge("Mary Ann/Lee", wanted) == (:spelling, 2)
  expect judge("Mary Ann/Lee", wanted, limit: 0) == (:larger, 2)
}

test "any other added or dropped name is a larger change" {
  wanted = each("Rose Ann/Lee", "Ann/Lee Smith", "Ann Rose May/Lee", "Ann-Rose/Lee", "Ann Rose/Lea")
  expect judge("Ann/Lee", wanted).0 is :larger
  expect judge("Ann Rose/Lee", each("Ann/Lee", "Ann Ruby May/Lee")).0 is :larger
}

test "edits in both names count toward one limit, which may be reached but not passed" {
  expect judge("Jhon/Smyth", "John/Smith", limit: 2) == (:spelling, 2)
  expect judge("Jhon/Smyth", "John/Smith", limit: 1) == (:larger, 2)
}

test "capitals, accents and extra spaces are free, and punctuation isn't" {
  expect judge("ZOE/MULLER", " Zoë /Müller", limit: 0) == (:spelling, 0)
  expect judge("Mary Ann/OBrien", "Mary-Ann/O'Brien") == (:spelling, 2)
}

test "a name that's mostly replaced is a larger change, even within the limit" {
  expect judge("Li/Zhang", "Bo/Zhang") == (:larger, 2)
  expect judge("Daniel/Kim", "Daniel/Lam") == (:larger, 2)
  expect judge("Li/Zhang", "Lu/Zhang") == (:spelling, 1)
}

test "a word that's mostly replaced is a larger change, whatever stands beside it" {
  expect judge("Tim James/Smith", "Bob James/Smith") == (:larger, 3)
  expect judge("Wei Ming/Li", "Jun Ming/Li") == (:larger, 3)
  expect judge("Wei-Ming/Li", "Jun-Ming/Li") == (:larger, 3)
  expect judge("Ana/Li Garcia", "Ana/Wu Garcia") == (:larger, 2)
}

test "a period or an apostrophe doesn't count as the half of a word that's kept" {
  expect judge("Tim J./Smith", each("Tim B./Smith", "Tim ../Smith")) == (:larger, 1)
  expect judge("A.J./Smith", "B.K./Smith") == (:larger, 2)
  expect judge("Tim/O'Li", "Tim/O'Bo") == (:larger, 2)
  expect judge("Tim J./Smith Jr.", "Tim Jo/Smith Sr.") == (:spelling, 2)
}

test "a period ends a word, so it can't hide one that's replaced" {
  expect judge("A.J./Smith", "B.J./Smith") == (:larger, 1)
  expect judge("Tim.James/Smith", "Bob.James/Smith") == (:larger, 3)
  expect judge("A.J./Smith", "A. J./Smith") == (:spelling, 1)
  expect judge("Ann/St.Jhon", "Ann/St John") == (:spelling, 2)
}

test "a middle name doesn't have letters on both sides of a period" {
  expect judge("John/Smith", "John R.R./Smith", limit: each(3, 9)) == (:larger, 5)
  expect judge("John/Smith", each("John R./Smith", "John Mary-Jo/Smith")) == (:middle_name, 0)
}

test "a word that's added or dropped is a larger change, even within the limit" {
  expect judge("John/Smith", "John/Smith Jr") == (:larger, 3)
  expect judge("Jonathon/Smith", "Jonathan J/Smith") == (:larger, 3)
  expect judge("Ann Jo/Lee", "Ann/Lee") == (:larger, 3)
  expect judge("Li James/Smith", "Bojames/Smith") == (:larger, 3)
}

test "up to half of each word may be respelled" {
  expect judge("Jhon Paul/Smyth", "John Paul/Smith") == (:spelling, 2)
  expect judge("Li Ming/Zhang", "Lu Ming/Zhang") == (:spelling, 1)
  expect judge("Mario/Rossi Jr", each("Maria/Rossi Jr", "Mario/Rossi Sr")) == (:spelling, 1)
}

test "words may be split or joined, if that's all that happens to their part of the name" {
  expect judge("Johnpaul/Smyth", "John Paul/Smith") == (:spelling, 2)
  expect judge("Mary Ann/O Brien", "Mary-Ann/O'Brien") == (:spelling, 2)
  expect judge("Johnpaul/Smith", "John Pual/Smith") == (:larger, 2)
}

fn why(original: Str, wanted: Str) -> Objection? { objection(named(original), named(wanted)) }

test "the objection is to what really changed" {
  expect why("Ann Jo/Lee", "Ann/Lee") == :added_or_dropped
  expect why("Ann/Li", "Ann/Li Jr") == :added_or_dropped  // That's also over half of the letters.
  expect why("Johnpaul/Li", "John Paul/Bo") == :mostly_replaced  // A space isn't a new name.
  expect why("AJ/Smith", "A. J./Smith") == :mostly_punctuation
  expect why("Li Bo/Smith", "Lu-Ba/Smith") == :mostly_replaced  // Half of each word, and the space.
}

test "two small fixes can add up to a larger change" {
  expect judge("Maria/Larsen", "Mario/Larson") == (:spelling, 2)
  expect judge("Mario/Larson", "Marco/Carson") == (:spelling, 2)
  expect judge("Maria/Larsen", "Marco/Carson") == (:larger, 4)
}

test "the longest names are measured too" {
  (long, other) = ("ß".repeat(60), "æ".repeat(60))  // Each is two letters on a ticket.
  expect judge("{long}/{long}", "{other}/{other}", limit: 9) == (:larger, 240)
}

// ## Against a plain model

// One part of a name. It's built from its words, so that the model needn't split it.
data Part { words: List<Text>, joint: Text = "", ending: Text = "" }

fn Part.text(self) -> Text { @words.join(@joint) + @ending }

// Some of these words are half of another, and "LIBO" is two of them joined.
fn small_parts() -> List<Part> {
  short: List<Text> = ["LI", "LU", "BO", "J", "LEO"]
  var parts = (short + ["LIBO", "L'I", "J'", "L'"]).map(word => Part { words: [word] })
  for word in ["LI", "J", "L"] { parts.push(Part { words: [word], ending: "." }) }
  for first in short {
    for second in short {
      for joint in [" ", "-", "."] { parts.push(Part { words: [first, second], joint }) }
    }
  }

  parts
}

fn is_half_kept(from: Str, to: Str) -> Bool {
  2 * fewest_edits(from, to) <= max(from.size, to.size)
}

fn is_same_word(from: Str, to: Str) -> Bool {
  booked = from.bytes.filter(c => c is 'A'..='Z')
  is_half_kept(from, to) and 2 * booked.count(c => to.bytes.has(c)) >= booked.size
}

fn is_typo(from: Part, to: Part, limit: Int) -> Bool {
  (booked, asked) = (from.words, to.words)
  are_same_letters = booked.join("").bytes.filter(c => c is 'A'..='Z')
    == asked.join("").bytes.filter(c => c is 'A'..='Z')
  are_same_words = booked.size == asked.size
    and List.filled_by(booked.size, i => is_same_word(booked[i], asked[i])).all(it => it)

  (are_same_letters or are_same_words)
    and fewest_edits(from.text(), to.text()) <= limit
    and is_half_kept(from.text(), to.text())
}

test "between any two small names, a spelling fix is just what the model says" {
  parts = small_parts()
  var wrong = List<(Text, Text, Label)>()
  for from in parts {
    for to in parts {
      expected = if is_typo(from, to, 3) { Label.spelling } else { :larger }
      for form in ["*/Smith", "Ann/*"] {
        (booked, asked) = (form.replace("*", from.text()), form.replace("*", to.text()))
        label = judge(booked, asked).0
        if label is :spelling | :larger and label != expected { wrong.push((booked, asked, label)) }
      }
    }
  }

  expect wrong == []
}

// ## Swaps and middle names, from the text
// The claims begin with a name's words. These begin with how it's typed, so they cover finding
// them.

table Word | plain: Str | fancy: Str {
  ana      | "ANA"      | " Ána "
  li       | "LI"       | "li"
  both     | "LI-ANA"   | "Li-Aña"
  thor     | "O'THOR."  | "O’Þór."
}

type Words = List<Word> where 1 <= it.size <= 3

fn typed(given: [Word], family: [Word], spelling: fn(Word) -> Text) -> Text {
  "{given.map(spelling).join(" ")}/{family.map(spelling).join(" ")}"
}

fn relabel(given: [Word], family: [Word], new_given: [Word], new_family: [Word]) -> Label {
  booked = typed(given, family, word => word.plain)
  judge(booked, typed(new_given, new_family, word => word.fancy), limit: 0).0
}

test "any other order of the words is a swap" (given: Words, family: Words, seed: u32) {
  var mixed = given + family, rng = random.new(seed)
  rng.shuffle(edit mixed)
  for cut in 1..mixed.size {
    expected = if mixed[..cut] == given and mixed[cut..] == family {
      Label.spelling
    } else {
      :swapped_order
    }

    expect relabel(given, family, mixed[..cut], mixed[cut..]) == expected
  }
}

test "one new word gets past the limit, and only as a middle name" (
  given: Words,
  family: Words,
  new: Word,
) {
  for at in 1..=given.size {
    longer = given[..at] + [new] + given[at..]
    expect relabel(given, family, longer, family) == :middle_name
    expect relabel(given, family, longer + [new], family) == :larger
    expect relabel(given, family, longer, family + [new]) == :larger
  }

  expect relabel(given, family, given, family + [new]) == :larger
  expect (relabel(given, family, [new] + given, family) == :larger) == (new != given[0])
}

test "two new words never pass for one, whatever stands beside the period between them" (
  given: Words,
  family: Words,
  first: Word,
  second: Word,
) {
  joint = each(".", "..", ".-", "-.", "'.'", ". ", " .")
  (booked, new) = (given.map(word => Text(word.plain)), "{first.plain}{joint}{second.plain}")
  last_name = family.map(word => word.plain).join(" ")
  for at in 1..=given.size {
    longer = booked[..at] + [copy new] + booked[at..]
    expect judge("{booked.join(" ")}/{last_name}", "{longer.join(" ")}/{last_name}", limit: 9).0
      is :larger
  }
}

test "punctuation never gets past the limit, wherever it's put" (given: Words, family: Words) {
  booked = typed(given, family, word => word.plain)
  mark = each("-", ".", "'", "–", "...")
  for at in 0..=booked.size {
    for added in [Text(mark), " {mark}", "{mark} ", " {mark} "] {
      expect judge(booked, "{booked[..at]}{added}{booked[at..]}", limit: 0).0 is :larger
    }
  }
}
