// The table, and the guests in their chairs.
import ../cast { Delegate, Mood }
import ../geometry/point { Point }
import ../geometry/polygon { Polygon }
import ../rules/layout { Seat }
import ./portrait { Head }
import ./svg

pub view Tabletop(table: Polygon) {
  live top = svg.outline(table.corners)

  <defs>
    <pattern id="grain" width="260" height="96" patternUnits="userSpaceOnUse">
      <path
        class="grain"
        d="M 0 10 q 65 -12 130 0 t 130 0 M 0 27 q 65 -17 130 0 t 130 0 M 0 39 q 65 -8 130 0 t 130 0 M 0 62 q 65 9 130 0 t 130 0 M 0 80 q 65 14 130 0 t 130 0"
      />
    </pattern>
  </defs>
  <path class="shadow" d={@top}/>
  <path class="wood" d={@top}/>
  <path fill="url(#grain)" d={@top}/>
  <path class="inlay" d={svg.outline(table.inset(9.0).corners)}/>
}

pub fn head_of(seat: Seat) -> Point { seat.place - seat.facing * 44.0 }

// This goes under the table, and the guest goes over it.
pub view Chair(seat: Seat) {
  <g transform={svg.aimed(seat.place, seat.facing)}>
    <rect class="cushion" x="-70" y="-36" width="76" height="72" rx="20"/>
    <path class="chair-back" d="M -30 -40 Q -76 -44 -76 0 Q -76 44 -30 40"/>
  </g>
}

pub view Guest(who: Delegate, seat: Seat, mood: Mood, watching: Point) {
  live head = head_of(seat)

  <g class="guest {mood.name}" role="img" aria-label="{who.title}, {mood.name}">
    <g transform={svg.aimed(seat.place, seat.facing)}>
      <path class="sleeves" stroke={who.coat} d="M -4 -22 Q -16 -38 -34 -24 V 24 Q -16 38 -4 22"/>
      <ellipse fill={who.coat} cx="-32" rx="21" ry="30"/>
      <path class="gloves" d="M 2 -19 h 0 M 2 19 h 0"/>
    </g>
    <g transform="{svg.moved_to(@head)} scale(1.15)">
      <Head who={who} mood={mood} gaze={(watching - @head).unit() * 2.6}/>
    </g>
  </g>
}
