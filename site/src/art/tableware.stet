// The things on the table: those that are fixed, and the piece that the player moves.
import ../geometry/point { Point }
import ../geometry/polygon { Polygon }
import ../geometry/segment { Segment }
import ../rules/layout { Layout }
import ./svg

// `is_unfolded` only affects a cloth, which then reaches the nearest edge. That makes it a gauge,
// so only a warm-up unfolds one before it's served.
pub view Setting(layout: Layout, piece: Point, is_unfolded: Bool) {
  if layout.track is some(track) { <path class="track" d={svg.along(track)}/> }
  match layout.figure {
    :teapot(_) => {
      <Studs layout={layout}/>
      <Teapot at={piece}/>
    }
    :sugar(_, _, rail) => {
      <Studs layout={layout}/>
      <path class="rail" d={svg.along(rail)}/>
      <SugarBowl at={piece}/>
    }
    :cloth(_) => <Cloth
      at={piece}
      radius={if is_unfolded { layout.table.clearance(piece) } else { 24.0 }}
    />
    :cake(flags) => <Cake at={piece} flags={flags.corners()}/>
    :corner(top) => <Ribbon from={top.a} to={piece}/>
    :candle(candle, _) => {
      <Ribbon from={candle} to={piece}/>
      <Candle at={candle}/>
    }
    :runner(pin, edge, _) => {
      <path class="guests-edge" d={svg.along(edge)}/>
      <Runner hem={Segment { from: pin, to: piece }} table={layout.table}/>
    }
    :border(top) => <Ribbon from={top.corner(0)} to={piece}/>
  }
}

// A stud marks the very point that a chair's distance is measured from.
view Studs(layout: Layout) {
  for i, seat in layout.seats key i { <Stud at={seat.place}/> }
}

view Stud(at: Point) { <circle class="stud" cx={at.x} cy={at.y} r="6"/> }

view Teapot(at: Point) {
  <g class="piece" transform={svg.moved_to(at)}>
    <path class="handle" d="M -20 0 H -36"/>
    <path class="china" d="M 18 -8 L 38 -3 V 3 L 18 8 Z"/>
    <circle class="china" r="25"/>
    <circle class="glaze" r="19"/>
    <circle class="china" r="12"/>
    <circle class="knob" r="4"/>
  </g>
}

view SugarBowl(at: Point) {
  <g class="piece" transform={svg.moved_to(at)}>
    <circle class="china" r="22"/>
    <circle class="glaze" r="18"/>
    <path
      class="lumps"
      d="M -12 -7 l 7 -4 l 4 7 l -7 4 z M 4 -12 l 8 3 l -3 8 l -8 -3 z M -4 5 h 8 v 8 h -8 z"
    />
    <circle class="knob" r="3"/>
  </g>
}

view Cloth(at: Point, radius: F64) {
  <g class="piece" transform={svg.moved_to(at)}>
    <circle class="cloth" r={radius}/>
    <circle class="lace" r={radius - 6.0}/>
    <circle class="china" r="4"/>
  </g>
}

view Cake(at: Point, flags: List<Point>) {
  for i, flag in flags key i {
    <g transform={svg.moved_to(flag)}>
      <path class="pennant" d="M 0 0 V -40 L 26 -31 L 0 -22"/>
      <Stud at={Point {}}/>
    </g>
  }
  <g class="piece" transform={svg.moved_to(at)}>
    <circle class="china" r="36"/>
    <circle class="icing" r="30"/>
    <circle class="cream" r="25"/>
    for i, flag in flags key i {
      <path class="cut" d={svg.line(Point {}, (flag - at).unit() * 30.0)}/>
    }
    <circle class="cherry" r="4.5"/>
  </g>
}

view Candle(at: Point) {
  <g transform={svg.moved_to(at)}>
    <circle class="glow" r="30"/>
    <circle class="stud" r="17"/>
    <circle class="china" r="8"/>
    <path class="flame" d="M 0 1 C -9 -3 -3 -12 0 -20 C 3 -12 9 -3 0 1"/>
  </g>
}

view Ribbon(from: Point, to: Point) {
  <path class="ribbon" d={svg.line(from, to)}/>
  <path class="thread" d={svg.line(from, to)}/>
  <Stud at={from}/>
  <Rosette at={to}/>
}

// The runner lies on the side of its hem that's away from the guests.
view Runner(hem: Segment, table: Polygon) {
  // Ids are shared by the whole page, and a card has several runners. A style takes a number, but
  // not a UUID.
  var id = Random.below(1 << 52)

  live long = hem.trimmed(-300.0)

  <clipPath id="tabletop-{@id}"><path d={svg.outline(table.corners)}/></clipPath>
  <g clip-path="url(#tabletop-{@id})">
    <path class="runner" d={svg.along(@long.moved(hem.inward() * 28.0))}/>
    <path class="lace" d={svg.along(@long.moved(hem.inward() * 46.0))}/>
  </g>
  <path class="hem" d={svg.along(hem)}/>
  <Stud at={hem.from}/>
  <Rosette at={hem.to}/>
}

view Rosette(at: Point) {
  <g class="piece" transform={svg.moved_to(at)}>
    <circle class="rosette" r="14"/>
    <circle class="china" r="7"/>
    <circle class="cherry" r="2.5"/>
  </g>
}
