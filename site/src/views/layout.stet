// Where things go on the desk, in the units of its drawing.
import ../rules/circles { Seat }

pub data Point { x: F64, y: F64 }

// A phone gets the tall desk.
pub table Shape | width: F64 | height: F64 {
  wide          | 1000.0     | 770.0
  tall          | 600.0      | 790.0
}

pub const card_width = 172.0
pub const card_height = 156.0

// The middle of each seat, clockwise from the top.
const wide_seats = [
  (500, 100), (750, 152), (890, 340), (850, 532), (630, 668), (370, 668), (150, 532), (110, 340),
  (250, 152),
]

const tall_seats = [
  (300, 96), (498, 146), (498, 330), (498, 514), (400, 694), (200, 694), (102, 514), (102, 330),
  (102, 146),
]

pub fn Shape.middle(self) -> Point { Point { x: @width / 2.0, y: @height / 2.0 } }

pub fn Shape.seat(self, seat: Seat) -> Point {
  (x, y) = if self == :wide { wide_seats[seat] } else { tall_seats[seat] }
  Point { x: F64(x), y: F64(y) }
}
