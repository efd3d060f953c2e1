// The delegates' heads. Each is drawn upright round the origin, about 50 wide.
import ../cast { Delegate, Mood }
import ../geometry/point { Point }
import ./svg

table brows(mood: Mood) -> Str {
  :watchful => "M -15 -12 h 10 M 5 -14 q 5 -4 10 -1"
  :content  => "M -14 -13 q 5 -3 9 0 M 5 -13 q 4 -3 9 0"
  :smug     => "M -14 -14 q 5 -4 9 -1 M 5 -15 q 4 -3 9 1"
  :furious  => "M -17 -14 l 13 6 M 17 -14 l -13 6"
}

table mouth(mood: Mood) -> Str {
  :watchful => "M -4 16 h 8"
  :content  => "M -6 14 q 6 6 12 0"
  :smug     => "M -5 16 q 7 3 12 -4"
  :furious  => "M -7 21 q 0 -8 7 -8 q 7 0 7 8 z"
}

// `gaze` is how far the pupils are from the middle of the eyes.
pub view Head(who: Delegate, mood: Mood, gaze: Point = Point {}) {
  <g class="head {mood.name}">
    <Features who={who}/>
    if mood == :furious { <path class="flush" d="M -20 7 h 5 M 15 7 h 5"/> }
    if mood == :smug or mood == :content {
      <path class="lids" d="M -14 -3 q 5 -6 10 0 M 4 -3 q 5 -6 10 0"/>
    } else {
      <path class="whites" d="M -9 -4 h 0 M 9 -4 h 0"/>
      <path class="pupils" d="M -9 -4 h 0 M 9 -4 h 0" transform={svg.moved_to(gaze)}/>
    }
    <path class="brows" d={brows(mood)}/>
    <path class="mouth" d={mouth(mood)}/>
  </g>
}

// A head by itself, to go beside a line of text.
pub view Cameo(who: Delegate, mood: Mood) {
  <svg class="cameo" viewBox="-36 -42 72 72" aria-hidden="true"><Head who={who} mood={mood}/></svg>
}

view Features(who: Delegate) {
  match who {
    :fox => {
      <path fill="#c95f1d" d="M -24 -6 L -23 -37 L -4 -20 Z M 24 -6 L 23 -37 L 4 -20 Z"/>
      <path fill="#4a2414" d="M -20 -17 L -20 -29 L -11 -21 Z M 20 -17 L 20 -29 L 11 -21 Z"/>
      <path fill="#ec8438" d="M -29 6 Q -25 -23 0 -23 Q 25 -23 29 6 Q 14 24 0 25 Q -14 24 -29 6"/>
      <path fill="#fff4e4" d="M -29 6 Q -10 1 0 9 Q 10 1 29 6 Q 14 24 0 25 Q -14 24 -29 6"/>
      <ellipse fill="#2b1a14" cy="8" rx="4" ry="3"/>
    }
    :owl => {
      <path fill="#7d6553" d="M -24 -8 L -26 -32 L -6 -21 Z M 24 -8 L 26 -32 L 6 -21 Z"/>
      <ellipse fill="#a3866c" rx="26" ry="24"/>
      <path fill="#f3e6cf" d="M 0 -10 C -12 -26 -36 -4 -12 18 Q 0 26 12 18 C 36 -4 12 -26 0 -10"/>
      <path fill="#e8a226" d="M -4 3 h 8 l -4 9 z"/>
      <path fill="#f2cd6b" d="M -9 -22 l -2 -11 l 7 5 l 4 -8 l 4 8 l 7 -5 l -2 11 z"/>
    }
    :walrus => {
      <ellipse fill="#b99683" cy="1" rx="27" ry="24"/>
      <path fill="#fffaf0" d="M -14 12 l 2 22 l 5 -22 z M 14 12 l -2 22 l -5 -22 z"/>
      <path fill="#ecdccb" d="M 0 4 C -22 -2 -24 20 0 12 C 24 20 22 -2 0 4"/>
      <ellipse fill="#2b1a14" cy="4" rx="4" ry="2.5"/>
      <path
        fill="#25619c"
        stroke="#f2cd6b"
        stroke-width="1.5"
        d="M -31 -17 Q -16 -24 -11 -34 Q 0 -42 11 -34 Q 16 -24 31 -17 Q 0 -21 -31 -17"
      />
      <circle fill="#f2cd6b" cy="-28" r="3.5"/>
    }
    :hare => {
      <path
        fill="#d9cbb8"
        d="M -15 -14 C -30 -52 0 -52 -3 -16 Z M 3 -16 C 4 -44 30 -48 33 -27 Q 22 -33 15 -14 Z"
      />
      <path fill="#eba5b4" d="M -11 -20 C -19 -43 -6 -43 -7 -20 Z"/>
      <ellipse fill="#e9dece" cy="1" rx="23" ry="23"/>
      <path fill="#d4708a" d="M -4 6 h 8 l -4 5 z"/>
      <path class="whiskers" d="M -11 10 l -18 -2 M -11 13 l -17 4 M 11 10 l 18 -2 M 11 13 l 17 4"/>
    }
    :badger => {
      <path stroke="#6d6c75" stroke-width="15" d="M -19 -18 h 0 M 19 -18 h 0"/>
      <ellipse fill="#f1eee8" rx="26" ry="24"/>
      <path
        fill="#85848e"
        d="M -16 -19 L -6 -23 L -3 6 Q -14 14 -22 6 Z M 16 -19 L 6 -23 L 3 6 Q 14 14 22 6 Z"
      />
      <ellipse fill="#2b1a14" cy="8" rx="5" ry="3.5"/>
    }
    :cat => {
      <path fill="#8d9bb0" d="M -24 -4 L -22 -33 L -4 -19 Z M 24 -4 L 22 -33 L 4 -19 Z"/>
      <path fill="#eba5b4" d="M -20 -15 L -19 -26 L -11 -19 Z M 20 -15 L 19 -26 L 11 -19 Z"/>
      <ellipse fill="#adb9cb" cy="1" rx="26" ry="22"/>
      <path fill="#d4708a" d="M -3.5 6 h 7 l -3.5 4.5 z"/>
      <path class="whiskers" d="M -11 9 l -21 -3 M -11 12 l -20 4 M 11 9 l 21 -3 M 11 12 l 20 4"/>
      <path class="pearls" d="M -17 20 Q 0 32 17 20"/>
    }
  }
}
