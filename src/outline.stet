// The shape that a lens is cut to, as seen facing the wearer, with x to the right and y upward.
import csv
import ./millimeters { Mm }

// A meter each way leaves room for any origin, and keeps products of coordinates exact.
pub type Coordinate = Mm where -1000 <= it <= 1000

pub data Point { x: Coordinate, y: Coordinate }

pub Point is Shown, FromText {
  misfit = "must be X,Y in millimeters, such as 3,-1.5"

  fn read(text: Str) -> Point? {
    (x, y) = text.cut(',')
    Point { x: try read_coordinate(x), y: try read_coordinate(try y) }
  }

  fn text(self) -> Text {
    "{@x.text().without_trailing_zeros()},{@y.text().without_trailing_zeros()}"
  }
}

pub fn Point.mirrored(self) -> Point { Point { x: -@x, y: @y } }

fn read_coordinate(text: Str) -> Coordinate? { Coordinate.of(try Mm.read(text.trim())) }

// Points in order, in either direction, joined by straight sides that don't cross or touch.
pub type Outline { pub readonly points: List<Point> }
  claim @points.size >= 3

pub type OutlineError = no_area | crosses_itself(Side, Side)

pub OutlineError is Shown {
  fn text(self) -> Text {
    match self {
      :no_area => "an outline needs at least three points that aren't in a line"
      :crosses_itself(a, b) => {
        "the side from {a.start} to {a.end} meets the side from {b.start} to {b.end}"
      }
    }
  }
}

// A Point is read from one piece of text, so a row with two cells needs a type of its own.
data Row { x: Coordinate, y: Coordinate }

Row is csv.Csv

pub fn Outline.read(text: Str) -> Outline {
  rows = csv.decode<Row>(text, ',', csv.RecordOptions { trim_cells: true })
  Outline.of(rows.map(row => Point { x: row.x, y: row.y }))
}

// A point may be repeated at once, and the first may be repeated at the end, as tracers write them.
pub fn Outline.of(take points: List<Point>) -> Outline {
  // No point is lost or added, and they stay in order.
  claim if succeeds {
    every point in old points { result.points.has(point) }
  }

  claim if succeeds { result.points.is_prefix_of((old points).deduped()) }

  points.dedup()
  if points.size > 1 and points[0] == points[points.size - 1] { points.truncate(points.size - 1) }
  if points.size < 3 { fail OutlineError.no_area }

  outline = Outline { points }
  first_side = outline.side(0)
  if outline.points.all(point => first_side.turn_to(point) == 0) { fail OutlineError.no_area }
  if outline.crossing() is some((a, b)) { fail OutlineError.crosses_itself(a, b) }
  outline
}

// The other eye's outline.
pub fn Outline.mirrored(self) -> Outline {
  claim result.points.size == @points.size
  claim every i, point in result.points { point.x == -@points[i].x and point.y == @points[i].y }

  Outline { points: @points.map(point => point.mirrored()) }
}

pub fn Outline.side(self, index: Int) -> Side {
  require 0 <= index < @points.size

  Side { start: @points[index], end: @points[(index + 1) % @points.size] }
}

pub fn Outline.sides(self) -> List<Side> {
  // A side runs from each point to the next, and the last one closes the outline.
  claim result.size == @points.size
  claim every i, side in result {
    side.start == @points[i] and side.end == @points[if i + 1 < @points.size { i + 1 } else { 0 }]
  }

  List.filled_by(@points.size, index => @side(index))
}

// Returns two sides that meet and aren't neighbors. It sweeps from left to right, so that a finely
// traced outline doesn't compare every pair.
fn Outline.crossing(self) -> (Side, Side)? {
  count = @points.size
  order = List.filled_by(count, index => index).sorted_by(index => @side(index).left())
  for position, index in order {
    side = @side(index)
    for other_index in order[position + 1..] {
      other = @side(other_index)
      if other.left() > side.right() { break }
      gap = (index - other_index).abs()
      if gap != 1 and gap != count - 1 and side.meets(other) { return (side, other) }
    }
  }

  none
}

// Whether the point is strictly inside. A ray from such a point crosses an odd number of sides.
pub fn Outline.surrounds(self, point: Point) -> Bool {
  sides = @sides()
  not sides.any(side => side.has(point))
    and sides.count(side => side.passes_right_of(point)) % 2 == 1
}

pub data Side { start: Point, end: Point }

fn Side.left(self) -> Mm { min(@start.x, @end.x) }
fn Side.right(self) -> Mm { max(@start.x, @end.x) }

// 1 if the point is to the left of the side's line, -1 if it's to the right, and 0 if it's on it.
fn Side.turn_to(self, point: Point) -> Int {
  run = @end.x - @start.x
  rise = @end.y - @start.y
  (run.units * (point.y - @start.y).units - rise.units * (point.x - @start.x).units).sign()
}

fn Side.has(self, point: Point) -> Bool {
  @turn_to(point) == 0
    and @left() <= point.x <= @right()
    and min(@start.y, @end.y) <= point.y <= max(@start.y, @end.y)
}

fn Side.separates_ends_of(self, other: Side) -> Bool {
  @turn_to(other.start) * @turn_to(other.end) < 0
}

fn Side.meets(self, other: Side) -> Bool {
  (@separates_ends_of(other) and other.separates_ends_of(self))
    or @has(other.start)
    or @has(other.end)
    or other.has(@start)
    or other.has(@end)
}

// An end that's level with the point counts as below it, so a corner isn't counted twice.
fn Side.passes_right_of(self, point: Point) -> Bool {
  (@start.y <= point.y < @end.y and @turn_to(point) > 0)
    or (@end.y <= point.y < @start.y and @turn_to(point) < 0)
}
