// Lays two names out as tiles, one above the other, and marks the letters that differ.
import ../../share/changes
import ../../share/edits { Step }
import ../../share/names { Name, letters, words }

pub type Mark = same | gap | added | removed | replaced | swapped | earlier | later

pub data Tile { letter: Text = "", mark: Mark = :gap }
pub data Column { top: Tile = Tile {}, bottom: Tile = Tile {} }
pub data Board { given: List<Column>, family: List<Column> }

// A swap is marked word by word, unless its edits were counted letter by letter.
pub fn lay_out(from: Name, to: Name, is_by_letter: Bool = false) -> Board {
  if not is_by_letter and changes.is_reordered(from, to) { return by_words(from, to) }
  Board {
    given: given_steps(from, to).flat_map(columns),
    family: edits.between(letters(from.family), letters(to.family)).flat_map(columns),
  }
}

// Each edit in words, such as "Y becomes I".
pub fn describe_edits(from: Name, to: Name) -> List<Text> {
  steps = given_steps(from, to) + edits.between(letters(from.family), letters(to.family))
  steps.filter_map(describe)
}

// A middle name is marked as a whole. The fewest edits might scatter it among its neighbors.
fn given_steps(from: Name, to: Name) -> List<Step> {
  wanted = letters(to.given)
  position =
    changes.added_middle_name(from, to) else return edits.between(letters(from.given), wanted)
  given = words(to.given)
  (start, end) = (given[..position].join(" ").size, given[..position + 1].join(" ").size)
  List.filled_by(wanted.size, i => if start <= i < end {
    Step.added(wanted[i])
  } else {
    Step.kept(wanted[i])
  })
}

fn tile(letter: u8, mark: Mark) -> Tile { Tile { letter: "{Char(letter)}", mark } }

fn pair(top: u8, bottom: u8, mark: Mark) -> Column {
  Column { top: tile(top, mark), bottom: tile(bottom, mark) }
}

fn columns(step: Step) -> List<Column> {
  match step {
    :kept(letter) => [pair(letter, letter, :same)]
    :added(letter) => [Column { bottom: tile(letter, :added) }]
    :removed(letter) => [Column { top: tile(letter, :removed) }]
    :replaced(before, after) => [pair(before, after, :replaced)]
    :swapped(first, second) => [pair(first, second, :swapped), pair(second, first, :swapped)]
  }
}

fn describe(step: Step) -> Text? {
  match step {
    :kept(_) => none
    :added(letter) => "{spoken(letter)} added"
    :removed(letter) => "{spoken(letter)} removed"
    :replaced(before, after) => "{spoken(before)} becomes {spoken(after)}"
    :swapped(first, second) => "{spoken(first)} and {spoken(second)} swapped"
  }
}

fn spoken(letter: u8) -> Text {
  match letter {
    ' ' => "space"
    '-' => "hyphen"
    '\'' => "apostrophe"
    '.' => "period"
    else => "{Char(letter)}"
  }
}

// ## Names in a different order

data Word { text: Text, is_family: Bool }

fn words_of(name: Name) -> List<Word> {
  words(name.given).map(text => Word { text, is_family: false })
    + words(name.family).map(text => Word { text, is_family: true })
}

fn by_words(from: Name, to: Name) -> Board {
  (before, after) = (words_of(from), words_of(to))
  moves = Map.of(before, word => (word.text, direction(word.text, before, after)))
  Board {
    given: stack(row(before, moves, is_family: false), row(after, moves, is_family: false)),
    family: stack(row(before, moves, is_family: true), row(after, moves, is_family: true)),
  }
}

fn direction(text: Str, before: [Word], after: [Word]) -> Mark {
  (old_places, new_places) = (places(text, before), places(text, after))
  if new_places == old_places { :same } else if new_places < old_places { :earlier } else { :later }
}

fn places(text: Str, name: [Word]) -> List<(Bool, Int)> {
  var found = List<(Bool, Int)>()
  for position, word in name {
    if word.text == text { found.push((word.is_family, position)) }
  }

  found
}

fn row(name: [Word], moves: Map<Text, Mark>, is_family: Bool) -> List<Tile> {
  var tiles = List<Tile>()
  for word in name.filter(it => it.is_family == is_family) {
    if not tiles.is_empty() { tiles.push(tile(' ', :same)) }
    tiles.append(word.text.bytes.map(letter => tile(letter, moves[word.text])))
  }

  tiles
}

pub fn stack(top: [Tile], bottom: [Tile]) -> List<Column> {
  List.filled_by(max(top.size, bottom.size), i => Column {
    top: top.get(i) else Tile {},
    bottom: bottom.get(i) else Tile {},
  })
}
