import ../../share/names { named }

table sign(mark: Mark) -> Str {
  :same     => "="
  :gap      => "_"
  :added    => "+"
  :removed  => "-"
  :replaced => "*"
  :swapped  => "~"
  :earlier  => "<"
  :later    => ">"
}

fn line(board: Board, cell: fn(Column) -> Text) -> Text {
  "{board.given.map(cell).join("")}/{board.family.map(cell).join("")}"
}

// The marks of the top row, and of the bottom.
fn marks(from: Str, to: Str) -> (Text, Text) {
  board = lay_out(named(from), named(to))
  (line(board, it => sign(it.top.mark)), line(board, it => sign(it.bottom.mark)))
}

expect marks("Jhon/Smythe", "John/Smith") == ("=~~=/==*==-", "=~~=/==*==_")
expect marks("Ann May/Li", "Ann Mary May/Li") == ("===_____====/==", "===+++++====/==")
expect marks("Chen/Wei", "Wei/Chen") == (">>>>/<<<_", "<<<_/>>>>")
expect marks("Al Bo/Cy", "Al/Bo Cy") == ("===>>/==___", "==___/>>===")

expect describe_edits(named("Jhon/OBryens"), named("John/O'Brien"))
  == ["H and O swapped", "apostrophe added", "Y becomes I", "S removed"]

test "the rows always spell the two names" {
  given = each("Ann", "Ann Lee", "Lee Ann", "Ann Ann")
  (from, to) =
    (named("{given}/Lee"), named("{each("Ann", "Lee", "Ann Lee")}/{each("Lee", "Ann", "Lee Ann")}"))
  board = lay_out(from, to)
  expect line(board, it => it.top.letter) == "{from.given}/{from.family}".upper_ascii()
  expect line(board, it => it.bottom.letter) == "{to.given}/{to.family}".upper_ascii()
}
