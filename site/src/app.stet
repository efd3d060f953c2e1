// A game in which the player lays a table by eye. The address says which banquet she's at.
import router
import site
import ./rules/banquet { Number }
import ./saved
import ./screens/invitation { Invitation }
import ./screens/sitting { Sitting }

// The page works in any folder of a site, since all of its addresses are query strings.
const config = site.Config { base: "./" }

// The ledger is only written by serving a course, which can't undo an earlier one.
claim never uses Storage.set except [saved.serve]

live requested = router.query("banquet")
live number = Number.of(@requested?.to_int() else 0)

// Nothing wraps the screens, since only an outermost element hears keys when none has the focus.
view Page() {
  if @number is some(number) {
    <Sitting key={number} number={number}/>
  } else {
    <Invitation is_lost={@requested is not none}/>
  }
}
