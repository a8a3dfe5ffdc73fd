test "every card is on the desk, and clear of the others" (shape: Shape) {
  seat = each(0..9)
  at = shape.seat(seat)
  expect card_width / 2.0 < at.x < shape.width - card_width / 2.0
  expect card_height / 2.0 < at.y < shape.height - card_height / 2.0
  for earlier in 0..seat {
    other = shape.seat(earlier)
    expect (at.x - other.x).abs() > card_width or (at.y - other.y).abs() > card_height
  }
}
