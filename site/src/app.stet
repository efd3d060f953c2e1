// A game in which the player lays a table by eye. The address says which banquet she's at, or which
// task she's rehearsing.
import router
import site
import widgets/dialog
import ./rules/banquet { Number }
import ./rules/challenge
import ./rules/figure { Kind }
import ./rules/ledger
import ./saved
import ./screens/forgetting
import ./screens/forgotten_card { ForgottenCard }
import ./screens/invitation { Invitation }
import ./screens/rehearsing { Rehearsing }
import ./screens/sitting { Sitting }

// The page works in any folder of a site, since all of its addresses are query strings.
const config = site.Config { base: "./" }

// Only these four functions write to storage. This says nothing of what each of them writes.
claim never uses Storage.set except [
  saved.serve,
  saved.forget,
  saved.remember_friend,
  saved.rehearse,
]

// Nothing is forgotten until the player has said yes to a question about that very banquet.
claim before saved.forget(number) {
  dialog.confirm(title: forgetting.question(number)) returned true
}

claim never uses ledger.Ledger.forget except [saved.forget]

live requested = router.query("banquet")
live number = Number.of(@requested?.to_int() else 0)

// An address that names a banquet ignores the rehearsal, even if there's no such banquet.
live to_rehearse = if @requested is none { router.query("rehearse") } else { none }
live rehearsed = Kind.from_name(try @to_rehearse)

// The points of whoever sent the link that's in the address.
live challenged = challenge.read(router.query("friend") else "")

task remember_challenge {
  restart on @number, @challenged

  if @number is some(number) and @challenged is some(points) {
    saved.remember_friend(number, points)
  }
}

// Nothing wraps the screens, since only an outermost element hears keys when none has the focus.
view Page() {
  if @number is some(number) and saved.ledger.is_forgotten(number) {
    <ForgottenCard key={number} number={number}/>
  } else if @number is some(number) {
    <Sitting key={number} number={number} challenged={@challenged}/>
  } else if @rehearsed is some(kind) {
    <Rehearsing key={kind.name} kind={kind} card={router.query("card")?.to_int()}/>
  } else {
    <Invitation
      is_unknown_banquet={@requested is not none}
      is_unknown_task={@to_rehearse is not none}
    />
  }
  <dialog.ConfirmDialog/>
}
