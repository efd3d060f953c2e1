// Finds room for a speech bubble.
import ../geometry/point { Point }
import ../rules/layout { Layout }
import ../rules/room
import ./furniture { head_of }

// This is half a bubble's size on a phone, where it's largest.
const half = Point { x: 100.0, y: 25.0 }

// The places beside, above and below a head that leave its face clear.
fn candidates(head: Point) -> List<Point> {
  var places: List<Point> = [head + Point { x: -134.0 }, head + Point { x: 134.0 }]
  for y in [-72.0, 64.0] {
    for x in [0.0, -70.0, 70.0] {
      places.push(Point { x: (head.x + x).clamp(half.x, room.width - half.x), y: head.y + y })
    }
  }

  places
}

fn fits(place: Point) -> Bool {
  half.x <= place.x <= room.width - half.x and half.y <= place.y <= room.height - half.y
}

fn covers(place: Point, head: Point) -> Bool {
  (head.x - place.x).abs() < half.x + 24.0 and (head.y - place.y).abs() < half.y + 24.0
}

// Of the places in the room, it takes the one that hides the fewest faces, and then the least
// table.
pub fn place(layout: Layout, speaker: Int) -> Point {
  heads = layout.seats.map(head_of)
  best = candidates(heads[speaker]).filter(fits).min_by(spot => {
    ends = [spot - Point { x: half.x }, spot, spot + Point { x: half.x }]
    1000.0 * F64(heads.count(head => covers(spot, head)))
      + ends.sum(end => max(layout.table.clearance(end), -30.0))
  })

  best else panic("there's always room above a head or below it")
}
