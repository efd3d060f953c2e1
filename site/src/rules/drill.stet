// The tables that are rehearsed on. Each task has an endless series, the same in every browser.
import random { Rng }
import ../geometry/point { Point, apart }
import ../geometry/polygon { Polygon }
import ./banquet { Banquet }
import ./figure { Kind }
import ./puzzle { Puzzle }
import ./room
import ./steering
import ./verdict

// Another seed isn't enough to keep tables apart. There are only so many triangles in whole
// centimeters, and the Cloth's construction would give away the Corner's answer on the same one. So
// each task is rehearsed on a size of table that nothing else is dealt.
fn aisle(kind: Kind) -> Int { room.banquet_aisle + 2 + Int(kind) }

pub type Drill { pub readonly puzzle: Puzzle, pub readonly start: Point }
  claim room.aisle_round(@puzzle.layout.table) == F64(aisle(@puzzle.kind))
  claim is_out_of_the_way(@puzzle, @start)

// Whatever is rehearsed, it isn't on a banquet's table, or on one that another task is rehearsed
// on.
pub proof fn tables_are_kept_apart(drill: Drill, feast: Banquet, other: Drill) {
  spec table = drill.puzzle.layout.table
  claim every course in feast.courses { not identical(course.layout.table, table) }
  claim other.puzzle.kind == drill.puzzle.kind or not identical(other.puzzle.layout.table, table)

  prove room.aisle_round(table) != F64(room.banquet_aisle)
}

// The first tables of a task's series. Saved rehearsals hold only the places of their pieces, so
// the series must never change.
pub fn series(kind: Kind, count: Size) -> List<Drill> {
  claim result.size == count
  claim every drill in result { drill.puzzle.kind == kind }
  claim every i, drill in result {
    every earlier in 0..i {
      outline(result[earlier].puzzle.layout.table) != outline(drill.puzzle.layout.table)
    }
  }

  var rng = random.new(banquet.last_number + 1 + Int(kind))
  var drills = List<Drill>(), seen = Set<List<(Int, Int)>>()
  while drills.size < count {
    invariant every kept in drills { seen.has(outline(kept.puzzle.layout.table)) }

    drill = propose(kind, edit rng) else continue
    shape = outline(drill.puzzle.layout.table)
    if seen.has(shape) { continue }
    seen.add(shape)
    drills.push(drill)
  }

  drills
}

// A table's corners, whichever of them it was drawn from.
fn outline(table: Polygon) -> List<(Int, Int)> {
  table.corners.map(corner => (whole(corner.x), whole(corner.y))).sorted()
}

fn whole(centimeters: F64) -> Int { centimeters.to_int() else panic("a corner is in the room") }

// A table is only used if either end of its track would do, and then a coin chooses. So the start
// says nothing about the answer, which is past the middle half the time.
fn propose(kind: Kind, edit rng: Rng) -> Drill? {
  claim if result is some(drill) { drill.puzzle.kind == kind }

  task = puzzle.deal(kind, edit rng, aisle(kind))
  starts = steering.possible_starts(task.layout)
  if not starts.all(start => is_out_of_the_way(task, start)) { return none }
  Drill { start: starts[rng.below(starts.size)], puzzle: task }
}

fn is_out_of_the_way(task: Puzzle, start: Point) -> Bool {
  claim if result {
    apart(start, task.layout.answer) >= 40.0
      and apart(start, task.layout.middle) >= 50.0
      and verdict.judge(task, start).sight == :astray
  }

  start.distance(task.layout.answer) >= 40.0
    and start.distance(task.layout.middle) >= 50.0
    and verdict.judge(task, start).sight == :astray
}
