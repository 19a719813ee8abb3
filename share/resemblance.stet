// A name that would be simple by itself is a larger change if it resembles another passenger's.
import ./changes { Label, Measure, count_edits }
import ./edits { distance }
import ./names { Name, letters, spelled_words }
import ./party { Named, Passenger, name_for }

// With an added middle name, a name can pass for another passenger's at up to this many edits.
const near_miss = 2

// The other passenger because of whom a name is a larger change, and their name first booked.
pub data Resemblance { passenger: Int, booked: Name, likeness: Likeness }

// It has the words of the name that they were first booked with, have now or are asking for, or
// else it's closer to their name first booked than to its own.
pub type Likeness = first_booked | current | requested | closer

// Measures `wanted` from `own`'s name first booked. `asked` is the whole request.
pub fn measure(
  party: [Passenger],
  asked: [Named],
  own: Passenger,
  wanted: Name,
  limit: Int,
) -> Measure {
  spec alone = changes.measure(own.booked, wanted, limit)
  spec is_mistakable = any other in party {
    other.id != own.id
      and (is_theirs(wanted, other, asked) or is_closer(wanted, other, own, alone.label))
  }

  claim if alone.is_simple() and is_mistakable {
    result.label is :larger
      and result.edits == count_edits(own.booked, wanted)
      and result.limit == limit
      and result.resembles is not none
  } else {
    result == alone
  }

  // The passenger who's named is one that it does resemble.
  claim if result.resembles is some(found) {
    any other in party {
      other.id != own.id
        and is_about(found, other)
        and (is_theirs(wanted, other, asked) or is_closer(wanted, other, own, alone.label))
    }
  }

  by_itself = changes.measure(own.booked, wanted, limit)
  if not by_itself.is_simple() { return by_itself }
  others = party.filter(other => other.id != own.id)
  resembles = namesake(others, asked, wanted)
    else closer_passenger(others, own, wanted, by_itself.label)
    else return by_itself
  Measure { label: :larger, edits: count_edits(own.booked, wanted), limit, resembles }
}

// No requested name is another passenger's.
pub spec fn are_distinct(party: [Passenger], asked: [Named]) -> Bool {
  every own in party {
    every other in party {
      if other.id != own.id and name_for(asked, own.id) is some(wanted) {
        not is_theirs(wanted, other, asked)
      }
    }
  }
}

// It has the words of a name that this passenger was first booked with, has now, or is asking for.
spec fn is_theirs(name: Name, other: Passenger, asked: [Named]) -> Bool {
  has_same_spelled_words(other.booked, name)
    or (other.corrected is some(corrected) and has_same_spelled_words(corrected, name))
    or (name_for(asked, other.id) is some(theirs) and has_same_spelled_words(theirs, name))
}

// The same words in any order, where a hyphen or a period ends a word too. `changes.is_reordered`
// only splits at spaces, so Wei-Ming/Chen and Ming Wei/Chen pass this test, and aren't a swap.
pub spec fn has_same_spelled_words(from: Name, to: Name) -> Bool {
  is_permutation(
    spelled_words(from.given) + spelled_words(from.family),
    spelled_words(to.given) + spelled_words(to.family),
  )
}

// It takes fewer edits from the other's name first booked than from its own. `label` is the one
// that it would have by itself.
spec fn is_closer(name: Name, other: Passenger, own: Passenger, label: Label) -> Bool {
  edits = edits_between(other.booked, name)
  edits < edits_between(own.booked, name)
    and (label is :spelling or (label is :middle_name and edits <= 2))
}

pub spec fn edits_between(from: Name, to: Name) -> Int {
  claim (result == 0)
    == (letters(from.given) == letters(to.given) and letters(from.family) == letters(to.family))

  proof no_edits_means_equal(letters(from.given), letters(to.given))
  proof no_edits_means_equal(letters(from.family), letters(to.family))

  distance(letters(from.given), letters(to.given))
    + distance(letters(from.family), letters(to.family))
}

spec fn is_about(found: Resemblance, other: Passenger) -> Bool {
  found.passenger == other.id and found.booked == other.booked
}

// The first passenger who had, has or asks for a name with the same words. One with that very name
// comes before those who only have its words.
fn namesake(others: [Passenger], asked: [Named], wanted: Name) -> Resemblance? {
  claim if result is some(found) {
    any other in others { is_about(found, other) and is_theirs(wanted, other, asked) }
  } else {
    every other in others { not is_theirs(wanted, other, asked) }
  }

  (names, wanted_words) = (names_of(others, asked), words_of(wanted))
  first = try names.find_where(it => are_same_words(words_of(it.name), wanted_words))
  chosen = names[first..].first_where(it => needs_no_edits(it.name, wanted)) else names[first]
  prove names.has(chosen) and has_same_spelled_words(chosen.name, wanted)
  chosen.whose
}

// A name of another passenger's, with what the screen would say of whose it is.
data TheirName { name: Name, whose: Resemblance }

// Each passenger's name first booked, then any correction, and then any that they're asking for.
fn names_of(others: [Passenger], asked: [Named]) -> List<TheirName> {
  claim every it in result {
    any other in others {
      is_about(it.whose, other) and is_name_of(it.name, other, asked)
    }
  }

  claim every other in others {
    every name: Name {
      if is_name_of(name, other, asked) {
        any it in result { it.name == name }
      }
    }
  }

  var names = List<TheirName>()
  for other in others {
    names.push(their_name(other, other.booked, :first_booked))
    if other.corrected is some(name) { names.push(their_name(other, name, :current)) }
    if name_for(asked, other.id) is some(name) { names.push(their_name(other, name, :requested)) }
  }

  names
}

spec fn is_name_of(name: Name, other: Passenger, asked: [Named]) -> Bool {
  other.booked == name or other.corrected == name or name_for(asked, other.id) == name
}

fn their_name(other: Passenger, name: Name, likeness: Likeness) -> TheirName {
  TheirName { name, whose: Resemblance { passenger: other.id, booked: other.booked, likeness } }
}

fn words_of(name: Name) -> List<List<u8>> { spelled_words(name.given) + spelled_words(name.family) }

fn are_same_words(words: [List<u8>], others: [List<u8>]) -> Bool {
  claim result == is_permutation(words, others)

  words.sorted() == others.sorted()
}

// This only chooses among the names that have the same words, so it never changes a label.
fn needs_no_edits(name: Name, other: Name) -> Bool {
  claim if result { has_same_spelled_words(name, other) }
  claim result == (edits_between(name, other) == 0)

  letters(name.given) == letters(other.given) and letters(name.family) == letters(other.family)
}

fn closer_passenger(
  others: [Passenger],
  own: Passenger,
  wanted: Name,
  label: Label,
) -> Resemblance? {
  claim if result is some(found) {
    any other in others {
      is_about(found, other) and is_closer(wanted, other, own, label)
    }
  } else {
    every other in others { not is_closer(wanted, other, own, label) }
  }

  if label is not :spelling | :middle_name { return none }
  closest = try others.min_by(other => count_edits(other.booked, wanted))
  edits = count_edits(closest.booked, wanted)
  if edits >= count_edits(own.booked, wanted) { return none }
  if label is :middle_name and edits > near_miss { return none }
  Resemblance { passenger: closest.id, booked: closest.booked, likeness: :closer }
}

proof fn no_edits_means_equal(from: [u8], to: [u8]) {
  claim (distance(from, to) == 0) == (from == to)

  if from.size > 0 and to.size > 0 { no_edits_means_equal(from[1..], to[1..]) }
}
