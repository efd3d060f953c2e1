// The bar above a banquet, which shows how far it has got.
import ../rules/banquet { Number, course_count }
import ../rules/score { Points }
import ../rules/verdict { Verdict }

// `settled` has the verdicts that the player has been shown.
pub view Masthead(number: Number, settled: List<Verdict>, current: Int, friend: List<Points>?) {
  <header class="masthead">
    <a href="./">"A Table Without a Head"</a>
    <ol aria-label="Points for each course">
      for course in 0..course_count {
        step: Literal? = if course == current { "step" } else { none }
        if settled.get(course) is some(judged) {
          <li class={judged.sight.name} aria-current={step}>"{judged.points}"</li>
        } else {
          <li class="unserved" aria-current={step}>
            <span class="sr-only">"Not yet served"</span>
          </li>
        }
      }
    </ol>
    <p>
      "Banquet {number} · "<b>{banquet.total(settled).with_noun("point", "points")}</b>
      if friend is some(theirs) { " · {theirs.sum()} to beat" }
    </p>
  </header>
}
