// A name that would be simple by itself is a larger change if it resembles another passenger's.
import ./changes { Label, Measure, count_edits }
import ./edits { distance }
import ./names { Name, letters, spelled_words }
import ./party { Named, Passenger, name_for }

// With an added middle name, a name can pass for another passenger's at up to this many edits.
const near_miss = 2

// The other passenger because of whom a name is a larger change, and their name first booked.
pub data Resemblance { passenger: Int, booked: Name, likeness: Likeness }

// It has the words of the name that they were first booked with, have now or are asking for, or
// else it's closer to their name first booked than to its own.
pub type Likeness = first_booked | current | requested | closer

// Measures `wanted` from `own`'s name first booked. `asked` is the whole request.
pub fn measure(
  party: [Passenger],
  asked: [Named],
  own: Passenger,
  wanted: Name,
  limit: Int,
) -> Measure {
  spec alone = changes.measure(own.booked, wanted, limit)
  spec is_mistakable = any other in party {
    other.id != own.id
      and (is_theirs(wanted, other, asked) or is_closer(wanted, other, own, alone.label))
  }

  claim if alone.is_simple() and is_mistakable {
    result.label is :larger
      and result.edits == count_edits(own.booked, wanted)
      and result.limit == limit
      and result.resembles is not none
  } else {
    result == alone
  }

  // The passenger who's named is one that it does resemble.
  claim if result.resembles is some(found) {
    any other in party {
      other.id != own.id
        and is_about(found, other)
        and (is_theirs(wanted, other, asked) or is_closer(wanted, other, own, alone.label))
    }
  }

  by_itself = changes.measure(own.booked, wanted, limit)
  if not by_itself.is_simple() { return by_itself }
  others = party.filter(other => other.id != own.id)
  resembles = namesake(others, asked, wanted)
    else closer_passenger(others, own, wanted, by_itself.label)
    else return by_itself
  Measure { label: :larger, edits: count_edits(own.booked, wanted), limit, resembles }
}

// No requested name is another passenger's.
pub spec fn are_distinct(party: [Passenger], asked: [Named]) -> Bool {
  every own in party {
    every other in party {
      if other.id != own.id and name_for(asked, own.id) is some(wanted) {
        not is_theirs(wanted, other, asked)
      }
    }
  }
}

// It has the words of a name that this passenger was first booked with, has now, or is asking for.
spec fn is_theirs(name: Name, other: Passenger, asked: [Named]) -> Bool {
  is_rearranged(other.booked, name)
    or (other.corrected is some(corrected) and is_rearranged(corrected, name))
    or (name_for(asked, other.id) is some(theirs) and is_rearranged(theirs, name))
}

pub spec fn is_rearranged(from: Name, to: Name) -> Bool {
  is_permutation(
    spelled_words(from.given) + spelled_words(from.family),
    spelled_words(to.given) + spelled_words(to.family),
  )
}

// It takes fewer edits from the other's name first booked than from its own. `label` is the one
// that it would have by itself.
spec fn is_closer(name: Name, other: Passenger, own: Passenger, label: Label) -> Bool {
  edits = edits_between(other.booked, name)
  edits < edits_between(own.booked, name)
    and (label is :spelling or (label is :middle_name and edits <= 2))
}

pub spec fn edits_between(from: Name, to: Name) -> Int {
  claim (result == 0)
    == (letters(from.given) == letters(to.given) and letters(from.family) == letters(to.family))

  proof no_edits_means_equal(letters(from.given), letters(to.given))
  proof no_edits_means_equal(letters(from.family), letters(to.family))

  distance(letters(from.given), letters(to.given))
    + distance(letters(from.family), letters(to.family))
}

spec fn is_about(found: Resemblance, other: Passenger) -> Bool {
  found.passenger == other.id and found.booked == other.booked
}

fn namesake(others: [Passenger], asked: [Named], wanted: Name) -> Resemblance? {
  claim if result is some(found) {
    any other in others { is_about(found, other) and is_theirs(wanted, other, asked) }
  } else {
    every other in others { not is_theirs(wanted, other, asked) }
  }

  // Someone with that very name comes before someone who only has its words.
  first_with(others, asked, name => reads_as(name, wanted))
    else first_with(others, asked, name => has_same_words(name, wanted))
}

// The first passenger who had, has or asks for a name that matches.
fn first_with(others: [Passenger], asked: [Named], matches: fn(Name) -> Bool) -> Resemblance? {
  for other in others {
    if likeness_to(other, asked, matches) is some(likeness) {
      return Resemblance { passenger: other.id, booked: other.booked, likeness }
    }
  }

  none
}

fn likeness_to(other: Passenger, asked: [Named], matches: fn(Name) -> Bool) -> Likeness? {
  if matches(other.booked) { return :first_booked }
  if other.corrected is some(corrected) and matches(corrected) { return :current }
  if name_for(asked, other.id) is some(theirs) and matches(theirs) { return :requested }
  none
}

fn closer_passenger(
  others: [Passenger],
  own: Passenger,
  wanted: Name,
  label: Label,
) -> Resemblance? {
  claim if result is some(found) {
    any other in others {
      is_about(found, other) and is_closer(wanted, other, own, label)
    }
  } else {
    every other in others { not is_closer(wanted, other, own, label) }
  }

  if label is not :spelling | :middle_name { return none }
  closest = try others.min_by(other => count_edits(other.booked, wanted))
  edits = count_edits(closest.booked, wanted)
  if edits >= count_edits(own.booked, wanted) { return none }
  if label is :middle_name and edits > near_miss { return none }
  Resemblance { passenger: closest.id, booked: closest.booked, likeness: :closer }
}

fn has_same_words(name: Name, other: Name) -> Bool {
  claim result == is_rearranged(name, other)

  sorted_words(name) == sorted_words(other)
}

fn sorted_words(name: Name) -> List<List<u8>> {
  (spelled_words(name.given) + spelled_words(name.family)).sorted()
}

fn reads_as(name: Name, other: Name) -> Bool {
  claim if result { is_rearranged(name, other) }
  claim result == (edits_between(name, other) == 0)

  letters(name.given) == letters(other.given) and letters(name.family) == letters(other.family)
}

proof fn no_edits_means_equal(from: [u8], to: [u8]) {
  claim (distance(from, to) == 0) == (from == to)

  if from.size > 0 and to.size > 0 { no_edits_means_equal(from[1..], to[1..]) }
}
