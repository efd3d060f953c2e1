// What's drawn over the table once it has been measured.
import ../cast { Delegate }
import ../geometry/circle { Circle }
import ../geometry/point { Point }
import ../geometry/segment { Segment }
import ../rules/gauge { Gauge }
import ../rules/layout { Layout, Seat }
import ../rules/verdict { Verdict }
import ./bubble
import ./furniture { head_of }
import ./svg

// These go under the piece, and under the guests, whom a share would hide.
pub view Measurements(guests: List<Delegate>, shown: Verdict) {
  for seat, gauge in shown.gauges key seat { <Measurement gauge={gauge} who={guests[seat]}/> }
}

// Each guest's figure, and the outcry of the one who objects.
pub view Reactions(layout: Layout, guests: List<Delegate>, shown: Verdict) {
  <PlaceCards layout={layout} guests={guests} shown={shown}/>
  if shown.complaint?.slighted is some(seat) {
    <Outcry layout={layout} seat={seat} who={guests[seat]}/>
  }
}

pub view PlaceCards(layout: Layout, guests: List<Delegate>, shown: Verdict) {
  for i, seat in layout.seats key i {
    <PlaceCard seat={seat} who={guests[i]} figure={shown.figure(i)}/>
  }
}

view Measurement(gauge: Gauge, who: Delegate) {
  <g class="gauge" stroke={who.color} fill={who.color}>
    match gauge {
      :length(from, to) => <path class="tape" d={svg.line(from, to)}/>
      :angle(vertex, from, to) => {
        <path class="arm" d="{svg.line(vertex, from)} {svg.line(vertex, to)}"/>
        <path class="share" d={sector(vertex, from, to)}/>
      }
      :area(region) => <path class="share" d={svg.outline(region.corners)}/>
    }
  </g>
}

// A narrow angle gets a longer sector, so that there's enough of it to see.
fn sector(vertex: Point, from: Point, to: Point) -> Text {
  sweep = vertex.sweep(from, to)
  radius = min((110.0 / sweep).clamp(66.0, 170.0), min(vertex.distance(from), vertex.distance(to)))
  "{svg.arc(Circle { center: vertex, radius }, (from - vertex).angle(), sweep)} L {svg.pair(vertex)} Z"
}

// A card is wider than it is tall, so it needs more room from a guest who sits at its side.
view PlaceCard(seat: Seat, who: Delegate, figure: Str) {
  <g transform={svg.moved_to(seat.place + seat.facing * (22.0 + 20.0 * seat.facing.x.abs()))}>
    <g class="label place-card">
      <rect x="-35" y="-13" width="70" height="26" rx="4" fill={who.color}/>
      <text>{figure}</text>
    </g>
  </g>
}

pub view FairMark(at: Point) {
  <g class="fair" transform={svg.moved_to(at)}>
    <circle class="halo" r="11"/>
    <circle class="ring" r="11"/>
    <circle class="dot" r="3.5"/>
  </g>
}

pub view MiddleMark(at: Point) {
  <g class="middle" transform={svg.moved_to(at)}>
    <path class="halo" d="M -7 -7 L 7 7 M -7 7 L 7 -7"/>
    <path class="cross" d="M -7 -7 L 7 7 M -7 7 L 7 -7"/>
  </g>
}

// Says what the two marks are, and `children` may add to them.
pub view Legend(children: view() = view() {}) {
  <p class="legend">
    <span>
      <svg viewBox="-15 -15 30 30" aria-hidden="true"><FairMark at={Point {}}/></svg>"The fair spot"
    </span>
    <span>
      <svg viewBox="-15 -15 30 30" aria-hidden="true"><MiddleMark at={Point {}}/></svg>
      "The simple middle"
    </span>
    children()
  </p>
}

view Outcry(layout: Layout, seat: Int, who: Delegate) {
  live place = bubble.place(layout, seat)
  live to_mouth = Segment { from: @place, to: head_of(layout.seats[seat]) }
  live side = @to_mouth.inward() * 13.0

  <g class="outcry">
    <path d={svg.outline([@place + @side, @to_mouth.trimmed(28.0).to, @place - @side])}/>
    <g transform={svg.moved_to(@place)}>
      <g class="label">
        <rect x="-74" y="-18" width="148" height="36" rx="18"/>
        <text>{who.outcry}</text>
      </g>
    </g>
  </g>
}
