import test_tabs { css }
import ../cast { Delegate }
import ../rules/room
import ../testing/games { at_course }
import ../testing/steps { serve }

// A test can't read a pixel of an SVG, so it mixes the colors as the style sheets say to.
const findings_styles: Str = embed "findings.css"
const furniture_styles: Str = embed "furniture.css"

fn declared(styles: Str, selector: Str, property: Str) -> Str? {
  (rule, _) = (try styles.cut_text("\n{selector} \{").1).cut('}')
  (try rule.cut_text(" {property}: ").1).cut(';').0.trim()
}

fn channels(color: Str) -> List<F64> {
  [1, 3, 5].map(at => F64(color[at..at + 2].parse_digits(16) else panic("{color} isn't a color")))
}

// Whether a share that's filled with this color still looks it, out of 255 in each channel.
fn looks_true(color: Str) -> Bool {
  wood = channels(declared(furniture_styles, ".wood", "fill") else panic("the wood has no color"))
  opacity = declared(findings_styles, ".share", "fill-opacity")?.to_float() else 1.0
  [0, 1, 2].all(i => (1.0 - opacity) * (channels(color)[i] - wood[i]).abs() <= 20.0)
}

test "banquet 8's border has a lilac share and a blue one" with test_tabs {
  tab = at_course(8, :border)
  serve(tab, room.center)
  for color in ["#d2b8ff", "#93cfff"] {
    expect tab.count(css(".gauge[fill='{color}'] .share")) == 1 and looks_true(color)
  }
}

// The slices of an angle are shares too, and have the same style.
test "any guest's share looks her color" (who: Delegate) { expect looks_true(who.color) }
