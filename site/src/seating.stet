// Where everything goes in the clearing. The troop sits in an oval, and is heard in the middle.
import math { tau }
import ./rules/troop { TroopSize }

pub data Point { x: F64, y: F64 }

// The point that's this fraction of the way to the other one.
pub fn Point.toward(self, other: Point, fraction: F64) -> Point {
  Point { x: @x + (other.x - @x) * fraction, y: @y + (other.y - @y) * fraction }
}

pub fn Point.degrees_to(self, other: Point) -> F64 {
  (other.y - @y).atan2(other.x - @x) * 360.0 / tau
}

fn Point.distance_to(self, other: Point) -> F64 {
  (across, down) = (other.x - @x, other.y - @y)
  (across * across + down * down).sqrt()
}

// The clearing's size, and that of the oval, in the units of its drawing.
pub table Shape | width: F64 | height: F64 | radius_x: F64 | radius_y: F64 {
  wide          | 1000.0     | 680.0       | 405.0         | 245.0
  tall          | 620.0      | 830.0       | 246.0         | 326.0
}

pub fn Shape.center(self) -> Point { Point { x: @width / 2.0, y: @height / 2.0 - 14.0 } }

pub const speaker_width = 150.0

// Where each of a pair stands to be heard.
pub fn Shape.stage(self, is_first: Bool) -> Point {
  offset = 0.6 * speaker_width
  Point { x: @center().x + (if is_first { -offset } else { offset }), y: @center().y + 35.0 }
}

// A small troop has room for larger monkeys, who sit further in.
pub fn Shape.monkey_width(self, size: TroopSize) -> F64 {
  (if self == :wide { 100.0 } else { 90.0 }) + 6.0 * empty_seats(size)
}

fn empty_seats(size: TroopSize) -> F64 { F64(troop.largest_troop - size) }

// Goes clockwise from the top, as `turn` goes from 0 to 1.
fn Shape.on_oval(self, size: TroopSize, turn: F64) -> Point {
  inset = 3.5 * empty_seats(size)
  Point {
    x: @center().x + (@radius_x - inset) * (turn * tau).sin(),
    y: @center().y - (@radius_y - inset) * (turn * tau).cos(),
  }
}

// Equal angles would crowd the ends of the oval, so this measures along its edge.
pub fn Shape.seats(self, size: TroopSize) -> List<Point> {
  steps = 720
  edge = List.filled_by(steps + 1, step => @on_oval(size, F64(step) / F64(steps)))
  var walked: List<F64> = [0.0]
  for step in 0..steps {
    walked.push(walked[step] + edge[step].distance_to(edge[step + 1]))
  }

  gap = walked[steps] / F64(size)
  List.filled_by(size, seat => edge[walked.partition_point(length => length < gap * F64(seat))])
}
