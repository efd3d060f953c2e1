// The ledger that this browser keeps.
import storage
import ./geometry/point { Point }
import ./rules/banquet { Number }
import ./rules/ledger { Ledger, Placement }

live slot = storage.slot("ledger", Ledger())
pub live book = @slot.value

pub fn serve(number: Number, course: Int, piece: Point) {
  @slot.change(it => it.serve(number, course, Placement { x: piece.x, y: piece.y }))
}
