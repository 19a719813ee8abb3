// Tells a typo from another traveler.
import ./edits { Step, distance }
import ./names { Name, bare_letters, is_letter, letters, spelled_words, words }
import ./resemblance { Resemblance }

pub table Label | title: Str {
  swapped_order | "Swapped name order"
  middle_name   | "Added middle name"
  spelling      | "Small spelling fix"
  larger        | "Larger change"
}

// `edits` is 0 for a swap or a middle name, since no word of the booked name is respelled.
pub data Measure { label: Label, edits: Int, limit: Int, resembles: Resemblance? = none }

// The simple cases are the ones that an agent may approve.
pub fn Measure.is_simple(self) -> Bool { @label is not :larger }

pub fn measure(original: Name, wanted: Name, limit: Int) -> Measure {
  claim result.limit == limit and result.resembles is none
  claim (result.label is :swapped_order) == is_swap(original, wanted)
  claim (result.label is :middle_name) == adds_middle_name(original, wanted)
  claim result.edits
    == (if result.label is :spelling | :larger { count_edits(original, wanted) } else { 0 })

  claim if result.label is :spelling { result.edits == count_edits(original, wanted) <= limit }
  claim if result.label is :spelling {
    keeps_each_word(original.given, wanted.given)
      and keeps_each_word(original.family, wanted.family)
  }

  claim if result.label is :spelling {
    is_half_kept(letters(original.given), letters(wanted.given))
      and is_half_kept(letters(original.family), letters(wanted.family))
  }

  // A typo is a spelling fix, unless it's also a swap or a middle name.
  claim if count_edits(original, wanted) <= limit
      and is_typo(original.given, wanted.given)
      and is_typo(original.family, wanted.family) {
    result.is_simple()
  }

  // Whatever it's called, a simple case is within the limit or keeps every word that was booked.
  claim if result.is_simple() {
    count_edits(original, wanted) <= limit
      or (every word in words_in(original) { words_in(wanted).has(word) })
  }

  claim if result.is_simple() and count_edits(original, wanted) > limit {
    brings_in_nobody(original, wanted)
  }

  proof skipping_the_limit_is_harmless(original, wanted)
  if is_reordered(original, wanted) { return Measure { label: :swapped_order, edits: 0, limit } }
  if added_middle_name(original, wanted) is not none {
    return Measure { label: :middle_name, edits: 0, limit }
  }

  count = count_edits(original, wanted)
  is_small = count <= limit and objection(original, wanted) is none
  Measure { label: if is_small { :spelling } else { :larger }, edits: count, limit }
}

spec fn words_in(name: Name) -> [Text] { words(name.given) + words(name.family) }

// The same words, each as often as before, in other places.
spec fn is_swap(original: Name, wanted: Name) -> Bool {
  is_permutation(words_in(original), words_in(wanted))
    and not (words(original.given) == words(wanted.given)
      and words(original.family) == words(wanted.family))
}

// Taking out one given name, other than the first, leaves the name that was booked.
spec fn adds_middle_name(original: Name, wanted: Name) -> Bool {
  asked = words(wanted.given)
  words(original.family) == words(wanted.family)
    and (any at in 1..asked.size {
      is_one_name(asked[at].bytes) and asked[..at] + asked[at + 1..] == words(original.given)
    })
}

// Punctuation alone isn't a name, and letters on both sides of a period are two.
spec fn is_one_name(word: [u8]) -> Bool {
  word.any(is_letter)
    and not (any at in 0..word.size {
      word[at] == '.' and word[..at].any(is_letter) and word[at + 1..].any(is_letter)
    })
}

// At most one word is new, and it's neither the first name nor in the family name.
spec fn brings_in_nobody(original: Name, wanted: Name) -> Bool {
  (booked, asked) = (words_in(original), words_in(wanted))
  asked.size <= booked.size + 1
    and asked.count(word => not booked.has(word)) <= 1
    and (if words(wanted.given).first() is some(first) { booked.has(first) })
    and (every word in words(wanted.family) { booked.has(word) })
}

proof fn skipping_the_limit_is_harmless(original: Name, wanted: Name) {
  claim if is_swap(original, wanted) { brings_in_nobody(original, wanted) }
  claim if adds_middle_name(original, wanted) { brings_in_nobody(original, wanted) }
}

// No word is added, dropped or mostly replaced, unless only spacing or punctuation has changed.
spec fn keeps_each_word(from: Str, to: Str) -> Bool {
  (booked, asked) = (spelled_words(from), spelled_words(to))
  bare_letters(from) == bare_letters(to)
    or (booked.size == asked.size
      and (every i in 0..booked.size {
        is_half_kept(booked[i], asked[i]) and is_still_there(booked[i], asked[i])
      }))
}

// At least half of the booked word's letters are in the new one, however edits are counted.
spec fn is_still_there(booked: [u8], asked: [u8]) -> Bool {
  2 * booked.count(c => is_letter(c) and not asked.has(c)) <= booked.count(is_letter)
}

spec fn is_half_kept(from: [u8], to: [u8]) -> Bool {
  2 * distance(from, to) <= max(from.size, to.size)
}

// At most half of this part of a name is rewritten, and the same goes for each of its words, unless
// only spacing or punctuation has changed. An apostrophe isn't counted on to be the half that's
// kept.
spec fn is_typo(from: Str, to: Str) -> Bool {
  (booked, asked) = (spelled_words(from), spelled_words(to))
  is_half_kept(letters(from), letters(to))
    and (bare_letters(from) == bare_letters(to)
      or (booked.size == asked.size
        and (every i in 0..booked.size { is_small_slip(booked[i], asked[i]) })))
}

spec fn is_small_slip(booked: [u8], asked: [u8]) -> Bool {
  if booked.all(is_letter) {
    is_half_kept(booked, asked)
  } else {
    2 * distance(booked, asked) <= booked.count(is_letter)
  }
}

pub fn count_edits(from: Name, to: Name) -> Int {
  claim result
    == distance(letters(from.given), letters(to.given))
      + distance(letters(from.family), letters(to.family))

  part_edits(from.given, to.given) + part_edits(from.family, to.family)
}

fn part_edits(from: Str, to: Str) -> Size { edits.count(edits.between(letters(from), letters(to))) }

// Why a change isn't a spelling fix, however many edits the airline allows.
pub type Objection = mostly_replaced | added_or_dropped | mostly_punctuation

pub fn objection(original: Name, wanted: Name) -> Objection? {
  part_objection(original.given, wanted.given) else part_objection(original.family, wanted.family)
}

fn part_objection(from: Str, to: Str) -> Objection? {
  claim if result is none {
    keeps_each_word(from, to) and is_half_kept(letters(from), letters(to))
  }

  claim if is_typo(from, to) { result is none }

  is_over_half = is_rewritten(letters(from), letters(to))
  if bare_letters(from) == bare_letters(to) {
    return if is_over_half { :mostly_punctuation } else { none }
  }

  (booked, asked) = (spelled_words(from), spelled_words(to))
  if booked.size != asked.size { return :added_or_dropped }
  for i, word in booked {
    if is_rewritten(word, asked[i]) or loses_most_letters(word, asked[i]) {
      return :mostly_replaced
    }
  }

  if is_over_half { :mostly_replaced } else { none }
}

// A short name can be replaced outright within the limit, as Li is by Bo.
fn is_rewritten(from: [u8], to: [u8]) -> Bool {
  edits.count(edits.between(from, to)) > max(from.size, to.size) / 2
}

// By its length alone, "O'Li" to "O'Bo" would be only half rewritten.
fn loses_most_letters(from: [u8], to: [u8]) -> Bool {
  claim if not result { is_still_there(from, to) }
  claim if is_small_slip(from, to) { not result }

  steps = edits.between(from, to)
  proof missing_letters_were_lost(steps, to)
  proof each_loss_is_an_edit(steps)
  steps.count(loses_letter) > from.count(is_letter) / 2
}

fn loses_letter(step: Step) -> Bool { step is :removed(c) | :replaced(c, _) and is_letter(c) }

// A booked letter that the new word lacks can only have been removed or replaced.
proof fn missing_letters_were_lost(steps: [Step], to: [u8]) {
  require every c in steps.flat_map(edits.new_letters) { to.has(c) }
  claim steps.flat_map(edits.old_letters).count(c => is_letter(c) and not to.has(c))
    <= steps.count(loses_letter)

  if steps.size > 0 { missing_letters_were_lost(steps[..steps.size - 1], to) }
}

// The edits have to pay for each letter that's lost, and for any growth besides.
proof fn each_loss_is_an_edit(steps: [Step]) {
  spec growth = steps.flat_map(edits.new_letters).size - steps.flat_map(edits.old_letters).size
  claim steps.count(loses_letter) + max(growth, 0) <= edits.count(steps)

  if steps.size > 0 { each_loss_is_an_edit(steps[..steps.size - 1]) }
}

fn all_words(name: Name) -> List<Text> { words(name.given) + words(name.family) }

// Only a space ends a word here, unlike in `resemblance.has_same_spelled_words`.
pub fn is_reordered(original: Name, wanted: Name) -> Bool {
  claim result == is_swap(original, wanted)

  all_words(original).sorted() == all_words(wanted).sorted()
    and (words(original.given) != words(wanted.given)
      or words(original.family) != words(wanted.family))
}

// If all that's new is one given name after the first, returns its position among them.
pub fn added_middle_name(original: Name, wanted: Name) -> Size? {
  claim (result is not none) == adds_middle_name(original, wanted)

  (booked, asked) = (words(original.given), words(wanted.given))
  if words(original.family) != words(wanted.family) or asked.size != booked.size + 1 { return none }
  for at in 1..asked.size {
    if not can_be_middle_name(asked[at].bytes) { continue }
    if asked[..at] == booked[..at] and asked[at + 1..] == booked[at..] { return at }
  }

  none
}

// "R." and "Mary-Jo" can, but not "-" or "R.R.".
fn can_be_middle_name(word: [u8]) -> Bool {
  claim result == is_one_name(word)

  first = word.find_where(is_letter) else return false
  last = word.find_last_where(is_letter) else return false
  not word[first..last].has('.')
}
