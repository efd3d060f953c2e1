// How a rehearsal compares with the earlier ones of its task, and with the player's banquets.
import ../rules/habits
import ../rules/rehearsal { Rehearsal }
import ../saved
import ./record { Pull }

pub view Progress(practice: Rehearsal, pull: Int?) {
  live averages = practice.averages(saved.diary)
  live at_banquets = habits.habit(practice.kind, habits.recorded_verdicts(saved.ledger))

  <div class="panels">
    <section>
      <h2>"Your latest averages, oldest first"</h2>
      <ol class="history">
        for i, average in rehearsal.history(@averages) key i {
          <li>"{average}"<span class="column" style.height="{F64(average) * 0.03}rem"></span></li>
        }
      </ol>
      if rehearsal.is_new_best(@averages) { <p class="best">"A new best."</p> }
      if @at_banquets is some(habit) { <p>"At banquets you average {habit.average_points}."</p> }
    </section>
    <section>
      <h2>"Pull to the middle"</h2>
      <p class="lean"><Pull pull={pull}/></p>
      <p class="muted">
        "0% is the fair spot, and 100% is the simple middle. Wild tries are left out."
      </p>
    </section>
  </div>
}
