// Passing a banquet on to a friend, and comparing cards with one.
import browser
import router
import ../rules/banquet { Number, best_total }
import ../rules/challenge
import ../rules/score { Points }
import ../rules/verdict { Verdict }

pub view Comparison(total: Int, friend: List<Points>?) {
  if friend is some(theirs) {
    lead = total - theirs.sum()
    <p class="comparison">
      "Your friend scored {theirs.sum()} at the same tables. "
      if lead > 0 {
        "You win by {lead}."
      } else if lead < 0 {
        "You lose by {-lead}."
      } else {
        "A diplomatic tie."
      }
    </p>
  }
}

fn challenge_text(number: Number, verdicts: [Verdict]) -> Text {
  (path, _) = router.url.cut('?')
  card = challenge.write(verdicts.map(judged => judged.points))
  "I scored {banquet.total(verdicts)} of {best_total} at A Table Without a Head. Can you do better? "
    + "{window.origin}{path}?banquet={number}&friend={card}"
}

// A click or a Tab selects the whole text, ready to be copied.
fn select_on_focus(field: HTMLTextAreaElement) { field.on_focus(_ => field.select()) }

pub view Challenge(number: Number, verdicts: List<Verdict>) {
  var message: Text? = none
  var is_copied = false

  action share() {
    skip if running

    text = challenge_text(number, verdicts)
    @is_copied = await Clipboard.write(text)
    @message = text
  }

  <button class="ivory" on.click={share()}>"Challenge a friend"</button>
  <div class="message" role="status">
    if @message is some(text) {
      <p>
        if @is_copied {
          "Copied. Send it to a friend:"
        } else {
          "Copy this, and send it to a friend:"
        }
      </p>
      <textarea
        class="letter"
        aria-label="Your challenge"
        rows="3"
        readonly
        value={text}
        on.mount={select_on_focus(element)}
      ></textarea>
    }
  </div>
}
