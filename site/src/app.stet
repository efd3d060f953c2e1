import locale
import router
import site
import time
import ./rules/banquet { Number }
import ./screens/sitting { Sitting }

// The page works in any folder of a site, since all of its addresses are query strings.
const config = site.Config { base: "./" }

var today = banquet.of_the_day(locale.local_date(Clock.now()) else time.date(Clock.now()))

live number = requested() else @today

fn requested() -> Number? { Number.of(try (try router.query("banquet")).to_int()) }

view Page() {
  <div class="hall light"><Sitting key={@number} number={@number}/></div>
}
