// Taking a finished banquet out of the record.
import router
import widgets/dialog
import ../rules/banquet { Number }
import ../saved

// The banquet that the invitation tells of, until the player leaves it.
var just_forgotten: Number? = none

task drop_the_notice {
  restart on router.url

  if router.url.has('?') { @just_forgotten = none }
}

pub fn question(number: Number) -> Text { "Forget banquet {number}? This can't be undone." }

pub view ForgetButton(number: Number) {
  action ask() {
    skip if running

    is_sure = await dialog.confirm(
      question(number),
      accept: "Forget it",
      decline: "Keep it",
      is_destructive: true,
    )
    if not is_sure { return }
    saved.forget(number)
    router.push("./")
    @just_forgotten = number
  }

  <button class="link" on.click={ask()}>"Forget this banquet"</button>
}

pub view ForgottenNotice() {
  if @just_forgotten is some(number) and saved.book.is_forgotten(number) {
    <p class="alert" role="status" tabindex="-1" autofocus>
      // Stet's own notice of a failed save doesn't come back once it has been dismissed.
      if saved.is_book_unsaved {
        "That couldn't be saved, so banquet {number} may be back after a reload."
      } else {
        "Banquet {number} is forgotten."
      }
    </p>
  }
}
