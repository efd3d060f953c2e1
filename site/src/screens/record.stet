// The player's habits over all the banquets that she has finished.
import fields
import extra/data_table
import ../rules/banquet { course_count }
import ../rules/habits
import ../saved
import ../words

// A row with no pull sorts as lower than any that has one. The table would put a blank last, even
// after the highest.
const below_every_pull = -101

data Row {
  task: Text,
  relation: Text,
  points: Int,
  keen: Int,
  middling: Int,
  pull: Int?,
  pull_rank: Int,
}

Row is fields.Fields

pub view Record() {
  live verdicts = habits.recorded_verdicts(saved.ledger)
  live banquets = @verdicts.size / course_count
  live rows = habits.habits(@verdicts).map(habit => Row {
    task: habit.kind.name,
    relation: words.about(habit.kind).relation,
    points: habit.average_points,
    keen: habit.times_keen,
    middling: habit.times_middling,
    pull: habit.pull_percent,
    pull_rank: habit.pull_percent else below_every_pull,
  })

  live columns = [
    data_table.column("relation", "Relation"),
    data_table.column("points", "Average points"),
    data_table.column("keen", "Seen truly", cell_class: "wide-only"),
    data_table.column("middling", "Taken for the middle", cell_class: "wide-only"),
    data_table.column("pull_rank", "Pull to the middle"),
    data_table.actions_column("Practice", width: 110),
  ]
  live table = data_table.table(@rows, row => row.relation, @columns, default_sort: "-points")

  <section class="menu-card record">
    <h2>"Your eye, over {@banquets.with_noun("banquet", "banquets")}"</h2>
    <p>
      "A pull of 0% is the fair spot, and 100% is the simple middle. Below 0%, you shy away from it. "
      "Wild tries are left out of the pull: those that are astray by more than one and a half times "
      "the distance between the two."
    </p>
    <data_table.Table table={@table} label="Your habits">
      view cell(row, field) {
        match field {
          "keen" => "{row.keen} of {@banquets}"
          "middling" => "{row.middling} of {@banquets}"
          "pull_rank" => <Pull pull={row.pull}/>
          "actions" => <a href="?rehearse={row.task}" aria-label="Rehearse: {row.relation}">
            "Rehearse"
          </a>
          else => "{@table.cell_text(row, field)}"
        }
      }
    </data_table.Table>
  </section>
}

// `pull` is none if every try was wild.
pub view Pull(pull: Int?) {
  if pull is some(percent) { <PullBar percent={percent}/> } else { "Too wild to tell" }
}

view PullBar(percent: Int) {
  <span class="pull">
    <svg viewBox="-108 -10 216 20" aria-hidden="true">
      <path class="scale" d="M -100 0 H 100"/>
      <path class="bar" class.away={percent < 0} d="M 0 0 H {percent}"/>
      <circle r="5.5"/>
      <path class="cross" d="M 95 -5 l 10 10 m 0 -10 l -10 10"/>
    </svg>
    <span>"{percent}%"</span>
  </span>
}
