import locale
import router
import site
import time
import ./rules/banquet { Number }
import ./screens/sitting { Sitting }

// The page works in any folder of a site, since all of its addresses are query strings.
const config = site.Config { base: "./" }

var today = banquet.of_the_day(locale.local_date(Clock.now()) else time.date(Clock.now()))

live number = requested() else @today

fn requested() -> Number? { Number.of(try (try router.query("banquet")).to_int()) }

view Page() {
  // A held Enter would otherwise serve a course, and then rush past its verdict.
  <div class="hall light" on.keydown.enter={if event.repeat { event.prevent_default() }}>
    <Sitting key={@number} number={@number}/>
  </div>
}
