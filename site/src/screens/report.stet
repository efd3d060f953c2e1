// The verdict in words: who objects, what was measured, and how far off the piece was.
import ../art/portrait { Cameo }
import ../rules/verdict { Verdict }
import ../words
import ./course { Course }

pub view Score(course: Course, verdict: Verdict) {
  <div class="score">
    if course.is_warm_up {
      <p class="unscored">"No points"</p>
    } else {
      <p class="points"><b>"{verdict.points}"</b>" / 100"</p>
    }
    <p>
      <span class="sight {verdict.sight.name}">{words.sight_label(verdict.sight)}</span>
      <span class="miss">"{verdict.miss} cm from the fair spot"</span>
    </p>
  </div>
}

pub view Objection(course: Course, verdict: Verdict) {
  if verdict.complaint is some(complaint) {
    speaker = course.guests[complaint.slighted]
    gap = verdict.gauges[complaint.slighted].unit().show(complaint.gap)
    <figure class="objection" id="objection">
      <Cameo who={speaker} mood={:furious}/>
      <blockquote>
        "“{words.grievance(verdict.kind, gap, course.guests[complaint.favored].title)}”"
      </blockquote>
      <figcaption>{speaker.title}</figcaption>
    </figure>
  } else {
    <figure class="objection" id="objection">
      <Cameo who={course.guests[0]} mood={:content}/>
      <blockquote>
        "“We have measured it twice, and regret that we find nothing to object to.”"
      </blockquote>
      <figcaption>"All the delegates"</figcaption>
    </figure>
  }
}

pub view Figures(course: Course, verdict: Verdict) {
  <div class="figures">
    <p class="eyebrow">{words.about(verdict.kind).measure}</p>
    <ul>
      for seat, guest in course.guests key seat {
        <li class.slighted={verdict.complaint?.slighted == seat}>
          <span class="swatch" style.background-color={guest.color}></span>
          "{guest.title} "
          <b>{verdict.figure(seat)}</b>
        </li>
      }
    </ul>
  </div>
}
