// Taking a finished banquet out of the record.
import router
import widgets/dialog
import ../rules/banquet { Number }
import ../saved

// The banquet that the invitation tells of, until the player leaves it.
var just_forgotten: Number? = none

task drop_the_notice {
  restart on router.url

  if router.url.has('?') { @just_forgotten = none }
}

pub fn question(number: Number) -> Text {
  "Forget banquet {number}? You can't undo this, and you can't play it again."
}

pub view ForgetButton(number: Number) {
  var is_asking = false

  // A task stops with its view, so the question goes if another tab forgets this banquet first.
  task ask {
    run while @is_asking

    // The parameter could change during the wait.
    asked_about = number
    is_sure = await dialog.confirm(
      question(asked_about),
      accept: "Forget it",
      decline: "Keep it",
      is_destructive: true,
    )
    @is_asking = false
    if not is_sure { return }
    saved.forget(asked_about)
    router.push("./")
    @just_forgotten = asked_about
  }

  <button class="link" on.click={@is_asking = true}>"Forget this banquet"</button>
}

pub view ForgottenNotice() {
  if @just_forgotten is some(number) and saved.ledger.is_forgotten(number) {
    <p class="alert" role="status" tabindex="-1" autofocus>
      if saved.is_forgetting_unsaved(number) {
        "That couldn't be saved, so banquet {number} may be back after a reload."
      } else {
        "Banquet {number} is forgotten."
      }
    </p>
  }
}
