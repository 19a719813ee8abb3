// The fewest edits that turn one spelling into another. An edit adds, removes or replaces a
// letter, or swaps two neighbors, and no letter is edited twice.

pub type Step =
  | kept(u8)
  | added(u8)
  | removed(u8)
  | replaced(u8, u8)  // the old letter and the new
  | swapped(u8, u8)   // two neighbors, in their old order

pub fn count(steps: [Step]) -> Size { steps.count(step => step is not :kept(_)) }

pub spec fn old_letters(step: Step) -> [u8] {
  match step {
    :kept(letter) | :removed(letter) | :replaced(letter, _) => [letter]
    :swapped(first, second) => [first, second]
    :added(_) => []
  }
}

pub spec fn new_letters(step: Step) -> [u8] {
  match step {
    :kept(letter) | :added(letter) | :replaced(_, letter) => [letter]
    :swapped(first, second) => [second, first]
    :removed(_) => []
  }
}

pub fn between(from: [u8], to: [u8]) -> List<Step> {
  // The steps spell out both names in full, so no difference goes unmarked or uncounted.
  claim result.flat_map(old_letters) == from
  claim result.flat_map(new_letters) == to
  claim count(result) == distance(from, to)

  costs = cost_table(from, to)
  var steps = List<Step>(), i: Size = 0, j: Size = 0
  while i < from.size or j < to.size {
    invariant i <= from.size and j <= to.size
    invariant steps.flat_map(old_letters) == from[..i] and steps.flat_map(new_letters) == to[..j]
    invariant count(steps) + distance(from[i..], to[j..]) == distance(from, to)

    step = best_step(from[i..], to[j..], (used, made) => costs[i + used][j + made])
    (used, made) = step.widths()
    steps.push(step)
    i += used
    j += made
  }

  steps
}

// How many letters a step covers in the old spelling, and in the new.
table Step.widths(self) -> (Size, Size) {
  :kept(_) or :replaced(_, _) => (1, 1)
  :added(_)                   => (0, 1)
  :removed(_)                 => (1, 0)
  :swapped(_, _)              => (2, 2)
}

// Row i, column j has the number of edits from `from[i..]` to `to[j..]`.
fn cost_table(from: [u8], to: [u8]) -> List<List<Int>> {
  claim is_filled(result, from, to, 0, 0)

  var costs = List.filled(from.size + 1, List.filled(to.size + 1, 0))
  for i in reverse 0..=from.size {
    for j in reverse 0..=to.size {
      invariant is_filled(costs, from, to, i, j + 1)

      if i == from.size and j == to.size { continue }
      step = best_step(from[i..], to[j..], (used, made) => costs[i + used][j + made])
      (used, made) = step.widths()
      costs[i][j] = costs[i + used][j + made] + count([step])
    }
  }

  costs
}

// The table is right from this row and column on, and in its last cell.
spec fn is_filled(costs: [List<Int>], from: [u8], to: [u8], row: Int, column: Int) -> Bool {
  costs.size == from.size + 1
    and (every i in 0..=from.size { costs[i].size == to.size + 1 })
    and costs[from.size][to.size] == 0
    and (every i in 0..=from.size {
      every j in 0..=to.size {
        if i > row or (i == row and j >= column) { costs[i][j] == distance(from[i..], to[j..]) }
      }
    })
}

// The first step of a shortest way. `cost_after` says how many edits are left once that many
// letters of each spelling are dealt with.
fn best_step(from: [u8], to: [u8], cost_after: fn(Size, Size) -> Int) -> Step {
  require not from.is_empty() or not to.is_empty()
  proved require every used in 0..=from.size {
    every made in 0..=to.size {
      if used + made > 0 { cost_after(used, made) == distance(from[used..], to[made..]) }
    }
  }

  claim result.widths().0 <= from.size and result.widths().1 <= to.size
  claim old_letters(result) == from[..result.widths().0]
  claim new_letters(result) == to[..result.widths().1]
  claim count([result]) + distance(from[result.widths().0..], to[result.widths().1..])
    == distance(from, to)

  proof keeping_is_best(from, to)
  if from.is_empty() { return :added(to[0]) }
  if to.is_empty() { return :removed(from[0]) }
  if from[0] == to[0] { return :kept(from[0]) }

  least = min(cost_after(1, 1), min(cost_after(1, 0), cost_after(0, 1)))
  can_swap = from.size > 1 and to.size > 1 and from[0] == to[1] and from[1] == to[0]
  if can_swap and cost_after(2, 2) <= least { return :swapped(from[0], from[1]) }
  if cost_after(1, 1) == least { return :replaced(from[0], to[0]) }
  if cost_after(1, 0) == least { :removed(from[0]) } else { :added(to[0]) }
}

// ## The fewest edits

// This tries every first step.
pub spec fn distance(from: [u8], to: [u8]) -> Int {
  claim 0 <= result <= from.size + to.size

  if from.is_empty() or to.is_empty() { return from.size + to.size }
  in_place = distance(from[1..], to[1..]) + (if from[0] == to[0] { 0 } else { 1 })
  unswapped = min(in_place, 1 + min(distance(from[1..], to), distance(from, to[1..])))
  if from.size > 1 and to.size > 1 and from[0] == to[1] and from[1] == to[0] {
    return min(unswapped, 1 + distance(from[2..], to[2..]))
  }

  unswapped
}

// No steps at all get from one spelling to another in fewer edits.
pub proof fn no_way_is_shorter(steps: [Step]) {
  claim distance(steps.flat_map(old_letters), steps.flat_map(new_letters)) <= count(steps)

  if steps.size > 0 { no_way_is_shorter(steps[1..]) }
}

// This is why `best_step` needn't look further when the first letters agree.
proof fn keeping_is_best(from: [u8], to: [u8]) {
  claim if from.size > 0 and to.size > 0 and from[0] == to[0] {
    distance(from, to) == distance(from[1..], to[1..])
  }

  if from.size > 0 and to.size > 0 {
    without_first_old(from, to[1..])
    without_first_new(from[1..], to)
  }
}

proof fn without_first_old(from: [u8], to: [u8]) {
  require from.size > 0
  claim distance(from[1..], to) <= distance(from, to) + 1

  if to.size > 0 { without_first_old(from, to[1..]) }
}

proof fn without_first_new(from: [u8], to: [u8]) {
  require to.size > 0
  claim distance(from, to[1..]) <= distance(from, to) + 1

  if from.size > 0 { without_first_new(from[1..], to) }
}
