// A square of the site's grid, named as on a map. B3 is in the second column and the third row.

pub const max_side = 10

pub type Position = Int where 0 <= it < max_side

pub data Square { column: Position, row: Position }

pub Square is Shown {
  fn text(self) -> Text { "{Char('A' + u8(@column))}{@row + 1}" }
}

pub Square is FromText {
  misfit = "must be a square, such as B3"

  fn read(text: Str) -> Square? {
    column = try Position.of(Int(try text.get(0)) - Int('A'))
    number = try u8.of(try text.bytes[1..].to_u64())
    Square { column, row: try Position.of(Int(number) - 1) }
  }
}

test "a square's name reads back" (square: Square) { expect Square.read("{square}") == square }

expect Square.read("B3") == Square { column: 1, row: 2 }
expect Square.read(each("", "B", "3", "B0", "B11", "K1", "b3", "B+3", "é1", "A999")) is none
