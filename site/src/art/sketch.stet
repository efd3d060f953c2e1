// A small picture of one course, with the piece, the fair spot and the simple middle.
import ../geometry/point { Point }
import ../rules/layout { Layout }
import ../rules/room
import ./findings { FairMark, Legend, MiddleMark }
import ./svg
import ./tableware { Setting }

// The table without its guests, cropped to leave out their aisle.
pub view Sketch(layout: Layout, piece: Point) {
  <svg viewBox="50 55 {room.width - 100.0} {room.height - 110.0}" aria-hidden="true">
    <path class="wood" d={svg.outline(layout.table.corners)}/>
    <Setting layout={layout} piece={piece} is_unfolded={true}/>
    <g transform="{svg.moved_to(layout.middle)} scale(3)"><MiddleMark at={Point {}}/></g>
    <g transform="{svg.moved_to(layout.answer)} scale(2.4)"><FairMark at={Point {}}/></g>
    <g transform="{svg.moved_to(piece)} scale(2.4)"><PieceMark/></g>
  </svg>
}

pub view SketchLegend() {
  <Legend>
    <span><svg viewBox="-12 -12 24 24" aria-hidden="true"><PieceMark/></svg>"Your piece"</span>
  </Legend>
}

// It's smaller than the other two marks, so that it can lie on either without hiding it.
view PieceMark() { <circle class="yours" r="5.5"/> }
