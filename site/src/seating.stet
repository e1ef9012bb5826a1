// Where everything goes in the clearing. The troop sits in a ring, and is heard in the middle.
import math { tau }
import ./rules/troop { TroopSize }

pub data Point { x: F64, y: F64 }

// The point that's this fraction of the way to the other one.
pub fn Point.toward(self, other: Point, fraction: F64) -> Point {
  Point { x: @x + (other.x - @x) * fraction, y: @y + (other.y - @y) * fraction }
}

pub fn Point.degrees_to(self, other: Point) -> F64 {
  (other.y - @y).atan2(other.x - @x) * 360.0 / tau
}

fn Point.distance_to(self, other: Point) -> F64 {
  (across, down) = (other.x - @x, other.y - @y)
  (across * across + down * down).sqrt()
}

// The clearing's size, and that of the ring, in the units of its drawing. A squareness of 2 makes
// an oval. A phone needs its corners too, to seat fifteen above the prompt.
pub table Shape | width: F64 | height: F64 | radius_x: F64 | radius_y: F64 | squareness: F64 {
  wide          | 1000.0     | 680.0       | 405.0         | 245.0         | 2.0
  square        | 620.0      | 620.0       | 268.0         | 255.0         | 5.0
}

// How many times further out the ring is than an oval, at this angle.
pub fn Shape.bulge(self, angle: F64) -> F64 {
  (angle.sin().abs().pow(@squareness) + angle.cos().abs().pow(@squareness)).pow(-1.0 / @squareness)
}

pub fn Shape.center(self) -> Point { Point { x: @width / 2.0, y: @height / 2.0 - 14.0 } }

pub const speaker_width = 150.0

// Where each of a pair stands to be heard.
pub fn Shape.stage(self, is_first: Bool) -> Point {
  offset = 0.6 * speaker_width
  Point { x: @center().x + (if is_first { -offset } else { offset }), y: @center().y + 35.0 }
}

// A small troop has room for larger monkeys, who sit further in.
pub fn Shape.monkey_width(self, size: TroopSize) -> F64 {
  if self == :wide { 100.0 + 6.0 * empty_seats(size) } else { 81.0 + 3.0 * empty_seats(size) }
}

fn empty_seats(size: TroopSize) -> F64 { F64(troop.largest_troop - size) }

// Goes clockwise from the top, as `turn` goes from 0 to 1.
fn Shape.on_ring(self, size: TroopSize, turn: F64) -> Point {
  inset = (if self == :wide { 3.5 } else { 1.5 }) * empty_seats(size)
  angle = turn * tau
  Point {
    x: @center().x + (@radius_x - inset) * @bulge(angle) * angle.sin(),
    y: @center().y - (@radius_y - inset) * @bulge(angle) * angle.cos(),
  }
}

// On a phone there's none to spare, so it counts that a monkey and its name make an upright box.
fn Shape.room_between(self, one: Point, other: Point) -> F64 {
  match self {
    :wide => one.distance_to(other)
    :square => max((other.x - one.x).abs(), (other.y - one.y).abs() / 1.4)
  }
}

// Equal angles would crowd parts of the ring, so this measures along its edge.
pub fn Shape.seats(self, size: TroopSize) -> List<Point> {
  steps = 720
  edge = List.filled_by(steps + 1, step => @on_ring(size, F64(step) / F64(steps)))
  var walked: List<F64> = [0.0]
  for step in 0..steps {
    walked.push(walked[step] + @room_between(edge[step], edge[step + 1]))
  }

  gap = walked[steps] / F64(size)
  List.filled_by(size, seat => edge[walked.partition_point(length => length < gap * F64(seat))])
}
