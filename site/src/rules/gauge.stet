// What each guest cares about, and how it's measured.
import ../geometry/point { Point }
import ../geometry/polygon { Polygon }
import ../geometry/segment { Segment }
import ./complaint { Reading, grains_per_mark }

// A guest's interest in where the piece is put.
pub type Stake =
  // The distance from this chair to the piece.
  | reach(chair: Point)
  // The bare wood between this edge and the largest cloth that's centered on the piece.
  | hem(edge: Segment)
  // The angle at the piece, clockwise from one point to the other.
  | slice(from: Point, to: Point)
  // The angle at a corner, between one of its edges and the ribbon that runs to the piece.
  | wedge(tip: Point, arm: Point)
  // The distance straight ahead from a chair to the line that runs from the pin to the piece.
  | elbow_room(chair: Point, ahead: Point, pin: Point)
  // The part of the table that's enclosed by these corners and the piece.
  | territory(corners: List<Point>)

// A thing to measure. The page draws the same gauge that it takes the figure from.
pub type Gauge =
  | length(from: Point, to: Point)
  | angle(vertex: Point, from: Point, to: Point)
  | area(Polygon)

pub table Unit | suffix: Str | decimals: Int | marks_each: F64 {
  centimeters  | " cm"       | 0             | 1.0
  degrees      | "°"         | 1             | 10.0
  percent      | "%"         | 1             | 10.0
}

// Writes a number of marks, as in "120.5°".
pub fn Unit.show(self, marks: Int) -> Text {
  "{(F64(marks) / @marks_each).to_fixed(@decimals)}{@suffix}"
}

pub fn Stake.gauge(self, table: Polygon, piece: Point) -> Gauge {
  match self {
    :reach(chair) => :length(chair, piece)
    :hem(edge) => {
      // Beside a blunt corner, the closest part of an edge may be its end.
      closest = edge.nearest(piece)
      :length(closest, piece + (closest - piece).unit() * table.clearance(piece))
    }
    :slice(from, to) => :angle(piece, from, to)
    :wedge(tip, arm) if (arm - tip).cross(piece - tip) > 0.0 => :angle(tip, arm, piece)
    :wedge(tip, arm) => :angle(tip, piece, arm)
    :elbow_room(chair, ahead, pin) => {
      distance = (pin - chair).cross(piece - pin) / ahead.cross(piece - pin)
      :length(chair, chair + ahead * distance)
    }
    :territory(corners) => :area(Polygon { corners: corners + [piece] })
  }
}

// The gauge's size, in centimeters, in degrees, or as a percentage of the table.
pub fn Gauge.amount(self, table: Polygon) -> F64 {
  match self {
    :length(from, to) => from.distance(to)
    :angle(vertex, from, to) => vertex.sweep(from, to).to_degrees()
    :area(region) => 100.0 * region.area() / table.area()
  }
}

pub fn Gauge.unit(self) -> Unit {
  match self {
    :length(_, _) => :centimeters
    :angle(_, _, _) => :degrees
    :area(_) => :percent
  }
}

pub fn Gauge.reading(self, table: Polygon) -> Reading {
  grains = (@amount(table) * @unit().marks_each * F64(grains_per_mark)).round()
  Reading.of(grains.to_int() else -1) else panic("a gauge on the table has a size")
}
