import ../cast { Delegate, Mood }
import ../geometry/point { Point }
import ../rules/layout { Layout }
import ./furniture { Chair, Guest, Tabletop }

// A laid table, with `children` on it. `underlay` goes on the wood, beneath the guests' hands.
// There's a guest and a mood for each seat.
pub view Scene(
  layout: Layout,
  guests: List<Delegate>,
  moods: List<Mood>,
  watching: Point,
  underlay: view() = view() {},
  children: view(),
) {
  for i, seat in layout.seats key i { <Chair seat={seat}/> }
  <Tabletop table={layout.table}/>
  underlay()
  for i, seat in layout.seats key i {
    <Guest who={guests[i]} seat={seat} mood={moods[i]} watching={watching}/>
  }
  children()
}
