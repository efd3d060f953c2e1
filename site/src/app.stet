// A game in which the player lays a table by eye. The address says which banquet she's at.
import router
import site
import ./rules/banquet { Number }
import ./screens/invitation { Invitation }
import ./screens/sitting { Sitting }

// The page works in any folder of a site, since all of its addresses are query strings.
const config = site.Config { base: "./" }

live requested = router.query("banquet")
live number = Number.of(@requested?.to_int() else 0)

view Page() {
  <div class="hall light">
    if @number is some(number) {
      <Sitting key={number} number={number}/>
    } else {
      <Invitation is_lost={@requested is not none}/>
    }
  </div>
}
