expect between("JHON", "JOHN") == [:kept('J'), :swapped('H', 'O'), :kept('N')]
expect between("JON", "JOHN") == [:kept('J'), :kept('O'), :added('H'), :kept('N')]
expect between("ANNE", "ENN") == [:replaced('A', 'E'), :kept('N'), :kept('N'), :removed('E')]
expect between("", "").is_empty()
expect count(between("KITTEN", "SITTING")) == 3

// This tries every way, working from the other end.
pub fn fewest_edits(from: [u8], to: [u8]) -> Int {
  (m, n) = (from.size, to.size)
  if m == 0 or n == 0 { return m + n }
  var ways: List<Int> = [
    fewest_edits(from[..m - 1], to) + 1,
    fewest_edits(from, to[..n - 1]) + 1,
    fewest_edits(from[..m - 1], to[..n - 1]) + (if from[m - 1] == to[n - 1] { 0 } else { 1 }),
  ]

  if m > 1 and n > 1 and from[m - 1] == to[n - 2] and from[m - 2] == to[n - 1] {
    ways.push(fewest_edits(from[..m - 2], to[..n - 2]) + 1)
  }

  ways.min() else never
}

// With three letters, swaps and ties are common.
fn short_word(seed: [u8]) -> List<u8> { seed[..min(seed.size, 6)].map(n => 'A' + n % 3) }

test "no way has fewer edits" (first: List<u8>, second: List<u8>) {
  (from, to) = (short_word(first), short_word(second))
  expect count(between(from, to)) == fewest_edits(from, to)
}
