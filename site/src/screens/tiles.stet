// A card's sketches, each of which is a button that shows its course again.
import ../art/sketch { Sketch }
import ../rules/layout { Layout }
import ../rules/verdict { Verdict }
import ../words

// A banquet's eight make two rows, and a rehearsal's five make one where there's room.
pub view Tiles(is_five: Bool = false, children: view()) {
  <ol class="tiles" class.five={is_five}>children()</ol>
}

// `theirs` is a friend's points for the same course.
pub view Tile(name: Str, layout: Layout, judged: Verdict, theirs: Int? = none, on.click) {
  live wording = words.about(judged.kind)

  <li>
    <button class="plain ivory tile" title="See {@wording.title} again" on.click={on.click()}>
      <Sketch layout={layout} piece={judged.piece}/>
      <span class="caption">
        <span class="relation">{name}</span>
        <span class="sight {judged.sight.name}">{words.sight_label(judged.sight)}</span>
        <b class="earned">"{judged.points}"</b>
        if theirs is some(points) { <small class="theirs">"Your friend: {points}"</small> }
      </span>
    </button>
  </li>
}
