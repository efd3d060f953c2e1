// The bar above a banquet or a rehearsal, which shows how far it has got.
import ../rules/verdict { Verdict }

// `settled` has the verdicts that the player has been shown, and `children` say where she is. A
// course before `first_counted` earns no points, so it has no circle.
pub view Masthead(
  course_count: Int,
  settled: List<Verdict>,
  current: Int,
  first_counted: Int = 0,
  children: view(),
) {
  <header class="masthead">
    <a href="./">"A Table Without a Head"</a>
    <ol aria-label="Points for each course">
      for course in first_counted..course_count {
        step: Literal? = if course == current { "step" } else { none }
        if settled.get(course) is some(judged) {
          <li class={judged.sight.name} aria-current={step}>"{judged.points}"</li>
        } else {
          <li class="unserved" aria-current={step}>
            <span class="sr-only">"Not yet served"</span>
          </li>
        }
      }
    </ol>
    <p>children()</p>
  </header>
}
