// The first screen, which says what the game is and leads to a banquet.
import locale
import router
import time
import ../rules/banquet { Number, course_count, last_number }
import ../rules/figure { Kind }
import ../saved
import ../words
import ./demonstration { Demonstration }
import ./forgetting { ForgottenNotice }
import ./notices { AfreshNotice }

fn todays_banquet() -> Number {
  banquet.of_the_day(locale.local_date(Clock.now()) else time.date(Clock.now()))
}

fn welcome(served: Int) -> Str {
  if served == 0 { return "Lay today's banquet" }
  if served < course_count { "Return to today's banquet" } else { "See today's card" }
}

// The flags say that the address asked for a banquet, or a task to rehearse, that doesn't exist.
pub view Invitation(is_unknown_banquet: Bool, is_unknown_task: Bool) {
  var today = todays_banquet()

  // A tab that's left open overnight moves on to the new day's banquet.
  task watch_the_date {
    loop {
      await sleep(1m)
      @today = todays_banquet()
    }
  }

  <main class="course invitation">
    <div class="stage"><Demonstration/></div>
    <div class="menu-card">
      <header class="brief">
        <p class="eyebrow">"A game of fairness by eye"</p>
        <h1>"A Table Without a Head"</h1>
        <p class="instruction">
          "The delegates will take offense at the smallest inequality, and you may not measure."
        </p>
        <AfreshNotice/>
        <ForgottenNotice/>
        if is_unknown_task {
          <p class="alert warning" role="alert">"There's no such course to rehearse."</p>
        }
      </header>
      <section class="notes">
        <ol>
          <li>"Place a dish or an edge where it looks fair."</li>
          <li>"Watch compass and straightedge find the truth."</li>
          <li>"Hear from whoever you slighted most."</li>
        </ol>
        <p class="advice">"There are eight courses. The answer is never simply the middle."</p>
        if is_unknown_banquet {
          <p class="alert warning" role="alert">
            "That link's banquet doesn't exist. They run from 1 to {last_number}."
          </p>
        }
        if saved.ledger.is_forgotten(@today) {
          <a class="button primary onward" href="?banquet={saved.ledger.unopened(@today)}">
            "Lay another banquet"
          </a>
        } else {
          <a class="button primary onward" href="?banquet={@today}">
            {welcome(saved.ledger.served(@today).size)}
          </a>
        }
        <ByNumber today={@today}/>
        <Rehearsals/>
      </section>
    </div>
  </main>
}

// These are plain links, so that today's banquet is still what the eye goes to.
view Rehearsals() {
  <nav aria-labelledby="rehearse">
    <p id="rehearse">"Or rehearse one course:"</p>
    for kind in Kind.all {
      <a href="?rehearse={kind.name}" aria-label={words.rehearse(kind)}>{words.noun(kind)}</a>
    }
  </nav>
}

view ByNumber(today: Number) {
  var chosen: Number? = none

  fn sit_down() {
    if @chosen is some(number) { router.push("?banquet={number}") }
  }

  <form on.submit={sit_down()}>
    <label for="number">"Today's is banquet {today}. Or choose any from 1 to {last_number}:"</label>
    <input id="number" inputmode="numeric" autocomplete="off" required value={edit @chosen}/>
    <button class="ivory">"Sit down"</button>
  </form>
}
