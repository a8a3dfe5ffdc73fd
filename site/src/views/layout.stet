// Where things go on the desk, in the units of its drawing.
import math { tau }
import ../rules/circles { Seat }

pub data Point { x: F64, y: F64 }

// One of `count` points spaced evenly round the origin, clockwise from the top.
pub fn on_ring(index: Int, count: Int, radius: F64) -> Point {
  angle = tau * F64(index) / F64(count)
  Point { x: (radius * angle.sin()).round(), y: (-radius * angle.cos()).round() }
}

// app.css says which window gets which desk, and its `--desk-ratio` follows these proportions.
// The short desk's middle is a little high, so that no two pins meet.
pub table Shape | width: F64 | height: F64 | middle_y: F64 {
  wide          | 1000.0     | 770.0       | 385.0
  tall          | 600.0      | 790.0       | 395.0
  short         | 600.0      | 714.0       | 320.0
  low           | 800.0      | 560.0       | 280.0
}

pub const card_width = 172.0
pub const card_height = 156.0

// A pin stands this far out from its card, to keep clear of the print.
const pin_gap = 4.0

// The middle of each seat, clockwise from the top.
const wide_seats = [
  (500, 100), (750, 152), (890, 340), (850, 532), (630, 668), (370, 668), (150, 532), (110, 340),
  (250, 152),
]

const tall_seats = [
  (300, 96), (498, 146), (498, 330), (498, 514), (400, 694), (200, 694), (102, 514), (102, 330),
  (102, 146),
]

const short_seats = [
  (300, 97), (498, 97), (498, 273), (498, 449), (400, 625), (200, 625), (102, 449), (102, 273),
  (102, 97),
]

const low_seats = [
  (400, 100), (620, 100), (698, 284), (698, 468), (499, 468), (301, 468), (102, 468), (102, 284),
  (180, 100),
]

pub fn Shape.middle(self) -> Point { Point { x: @width / 2.0, y: @middle_y } }

pub fn Shape.seat(self, seat: Seat) -> Point {
  (x, y) = match self {
    :wide => wide_seats[seat]
    :tall => tall_seats[seat]
    :short => short_seats[seat]
    :low => low_seats[seat]
  }

  Point { x: F64(x), y: F64(y) }
}

// Tape is pinned to the point of a card that's nearest the middle of the desk.
pub fn Shape.pin(self, seat: Seat) -> Point {
  at = @seat(seat)
  (across, down) = (card_width / 2.0 + pin_gap, card_height / 2.0 + pin_gap)
  Point {
    x: @middle().x.clamp(at.x - across, at.x + across),
    y: @middle().y.clamp(at.y - down, at.y + down),
  }
}

fn Point.toward(self, other: Point, share: F64) -> Point {
  Point { x: @x + (other.x - @x) * share, y: @y + (other.y - @y) * share }
}

pub data Curve { start: Point, bend: Point, end: Point }

// Tape that runs clockwise sags less than tape that runs back, so a pair makes an open loop.
pub fn Shape.curve(self, from: Seat, to: Seat) -> Curve {
  (start, end) = (@pin(from), @pin(to))
  halfway = start.toward(end, 0.5).toward(@middle(), 0.7)
  (across, down) = (end.x - start.x, end.y - start.y)
  swing = 50.0 / (across * across + down * down).sqrt()
  Curve { start, bend: Point { x: halfway.x + down * swing, y: halfway.y - across * swing }, end }
}

pub fn Curve.path(self) -> Text {
  "M{@start.x} {@start.y} Q{@bend.x.round()} {@bend.y.round()} {@end.x} {@end.y}"
}

// The SVG transform that puts an arrow halfway along the curve.
pub fn Curve.arrow(self) -> Text {
  at = @start.toward(@end, 0.5).toward(@bend, 0.5)
  degrees = (@end.y - @start.y).atan2(@end.x - @start.x).to_degrees()
  "translate({at.x.round()} {at.y.round()}) rotate({degrees.round()})"
}
