test "every monkey has room, and is inside the clearing" (shape: Shape, size: TroopSize) {
  seats = shape.seats(size)
  width = shape.monkey_width(size)
  expect seats.size == size
  for place, seat in seats {
    expect width / 2.0 <= seat.x <= shape.width - width / 2.0
    expect width / 2.0 <= seat.y <= shape.height - width / 2.0
    expect seat.distance_to(seats[(place + 1) % size]) > 1.2 * width
  }
}
