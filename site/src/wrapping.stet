// Where a row of the board may break, so that a word of up to 12 letters stays on one line.
import ../../share/names { is_letter, word_breaks }
import ./tiles { Column, Tile, stack }

const longest_whole_word = 12  // letters
const widest_run = 16          // columns, which can still be read on a phone

// The columns in runs, each of which is drawn on one line.
pub fn runs(columns: [Column]) -> List<List<Column>> {
  cut(columns).flat_map(run => if run.size <= widest_run { [copy run] } else { cut(by_words(run)) })
}

fn cut(columns: [Column]) -> List<List<Column>> {
  (top, bottom) = (joints(columns.map(it => it.top)), joints(columns.map(it => it.bottom)))
  var found = List<List<Column>>(), start: Size = 0
  for end in 1..=columns.size {
    if top.has(end) or bottom.has(end) { continue }
    found.push(columns[start..end].list())
    start = end
  }

  found
}

// The columns before which a break would split a short word of this row.
fn joints(row: [Tile]) -> Set<Int> {
  var found = Set<Int>(), start: Size = 0
  for word in row.split_where(ends_word) {
    first = word.find_where(has_character)
    last = word.find_last_where(has_character)
    if first is some(from) and last is some(to) and letter_count(word) <= longest_whole_word {
      for at in from + 1..=to { found.add(start + at) }
    }

    start += word.size + 1
  }

  found
}

// If the two rows' words overlap for too long, each goes above the one in its place instead. The
// same letters are lit, though not in the same columns.
fn by_words(run: [Column]) -> List<Column> {
  (top, bottom) = (words_in(run.map(it => it.top)), words_in(run.map(it => it.bottom)))
  var columns = List<Column>()
  for i in 0..max(top.size, bottom.size) {
    columns.append(stack(top.get(i) else [], bottom.get(i) else []))
  }

  columns
}

// Each word has the character that ends it.
fn words_in(row: [Tile]) -> List<List<Tile>> {
  var words: List<List<Tile>> = [[]]
  for tile in row.filter(has_character) {
    words[words.size - 1].push(tile)
    if ends_word(tile) { words.push([]) }
  }

  words
}

fn has_character(tile: Tile) -> Bool { tile.mark is not :gap }
fn ends_word(tile: Tile) -> Bool { tile.letter.bytes.any(c => word_breaks.has(c)) }
fn letter_count(word: [Tile]) -> Int { word.count(tile => tile.letter.bytes.any(is_letter)) }
