// Where a piece was put, as both the ledger and the diary save it.
import json { Json }
import ../geometry/point { Point }
import ./room

pub data Placement { x: F64, y: F64 } where 0.0 <= x <= room.width and 0.0 <= y <= room.height
pub Placement is Json

pub fn Placement.point(self) -> Point { Point { x: @x, y: @y } }

// What two tabs served at one series of tables. Where both served, the saved placement stands.
pub fn continued(saved: [Placement], unsaved: [Placement]) -> List<Placement> {
  claim is_continued(saved, unsaved, result)

  if unsaved.size > saved.size { saved + unsaved[saved.size..] } else { saved }
}

pub spec fn is_continued(saved: [Placement], unsaved: [Placement], both: [Placement]) -> Bool {
  both.size == max(saved.size, unsaved.size) and every i, placement in both {
    identical(placement, if i < saved.size { saved[i] } else { unsaved[i] })
  }
}
