// The cards of results that end a banquet and a rehearsal.
import ../art/findings { FairMark, Legend, MiddleMark }
import ../art/svg
import ../art/tableware { Setting }
import ../geometry/point { Point }
import ../rules/banquet { Banquet, Number, best_total }
import ../rules/figure { Kind }
import ../rules/habits
import ../rules/layout { Layout }
import ../rules/rehearsal { Rehearsal }
import ../rules/room
import ../rules/score { Points }
import ../rules/verdict { Verdict }
import ../saved
import ../words
import ./forgetting { ForgetButton }
import ./friend { Challenge, Comparison }
import ./notices { BanquetNotices, RehearsalNotices }
import ./progress { Progress }
import ./record { Record }

pub view Card(feast: Banquet, verdicts: List<Verdict>, friend: List<Points>?, on.review: Int) {
  live total = banquet.total(verdicts)

  <main class="results">
    <article class="menu-card">
      <header>
        <div>
          <p class="eyebrow">"For services at banquet {feast.number}, you are named"</p>
          <h1 tabindex="-1" autofocus>{words.rank(@total)}</h1>
        </div>
        <p class="total"><b>"{@total}"</b>" / {best_total}"</p>
      </header>
      <BanquetNotices/>
      <Comparison total={@total} friend={friend}/>
      <div class="findings">
        <Finding
          class="keen"
          title="You see well"
          kinds={banquet.kinds_seen(verdicts, :keen)}
          otherwise="Nothing came within {score.keen_miss} cm this time."
        />
        <Finding
          class="middling"
          title="You confuse with the simple middle"
          kinds={banquet.kinds_seen(verdicts, :middling)}
          otherwise="Nothing. The middle never fooled you."
        />
      </div>
      <ol class="tiles">
        for i, judged in verdicts key i {
          <li>
            <Tile
              name={words.about(judged.kind).relation}
              layout={feast.courses[i].layout}
              judged={judged}
              theirs={friend?.get(i)}
              on.click={on.review(i)}
            />
          </li>
        }
      </ol>
      <footer>
        <SketchLegend/>
        if banquet.weakest(verdicts) is some(course) {
          kind = verdicts[course].kind
          <a class="button ivory" href="?rehearse={kind.name}">{words.rehearse(kind)}</a>
        }
        <Challenge number={feast.number} verdicts={verdicts}/>
        <AnotherBanquet after={feast.number}/>
      </footer>
      <ForgetButton number={feast.number}/>
    </article>
    <Record/>
  </main>
}

// What's left at the address of a banquet that has been forgotten.
pub view ForgottenCard(number: Number) {
  <main class="results forgotten">
    <article class="menu-card">
      <h1 tabindex="-1" autofocus>"You've forgotten banquet {number}"</h1>
      <p>"It isn't in your record. You've seen its answers, so it can't be played again."</p>
      <footer>
        <a class="button ivory" href="./">"Back to the invitation"</a>
        <AnotherBanquet after={number}/>
      </footer>
    </article>
    if not saved.ledger.recorded().is_empty() { <Record/> }
  </main>
}

view AnotherBanquet(after: Number) {
  <a class="button primary" href="?banquet={saved.ledger.unopened(after)}">"Another banquet"</a>
}

// `verdicts` begins with the warm-up's, which the card leaves out.
pub view RehearsalCard(practice: Rehearsal, verdicts: List<Verdict>, on.review: Int) {
  live wording = words.about(practice.kind)
  live summary = habits.habit(practice.kind, rehearsal.counted(verdicts))

  <main class="results">
    <article class="menu-card">
      <header>
        <div>
          <p class="eyebrow">"Rehearsal {practice.number} · {@wording.relation}"</p>
          <h1 tabindex="-1" autofocus>{@wording.title}</h1>
        </div>
        if @summary is some(five) {
          <p class="total">"Average "<b>"{five.average_points}"</b></p>
        }
      </header>
      <RehearsalNotices/>
      <Progress practice={practice} pull={@summary?.pull_percent}/>
      <ol class="tiles five">
        for table, judged in verdicts key table {
          if rehearsal.is_warm_up(table) { continue }
          <li>
            <Tile
              name="Table {table}"
              layout={practice.tables()[table].puzzle.layout}
              judged={judged}
              theirs={none}
              on.click={on.review(table)}
            />
          </li>
        }
      </ol>
      <footer>
        <SketchLegend/>
        <a class="button ivory" href="./">"Back to the invitation"</a>
        <a class="button primary" href="?rehearse={practice.kind.name}">"Rehearse again"</a>
      </footer>
    </article>
  </main>
}

view Finding(title: Str, kinds: List<Kind>, otherwise: Str, ...section) {
  <section ...>
    <h2>{title}</h2>
    if kinds.is_empty() {
      <p>{otherwise}</p>
    } else {
      <ul>
        for kind in kinds key kind.name { <li>{words.about(kind).relation}</li> }
      </ul>
    }
  </section>
}

view Tile(name: Str, layout: Layout, judged: Verdict, theirs: Int?, on.click) {
  live wording = words.about(judged.kind)

  <button class="plain ivory tile" title="See {@wording.title} again" on.click={on.click()}>
    <Sketch layout={layout} piece={judged.piece}/>
    <span class="caption">
      <span class="relation">{name}</span>
      <span class="sight {judged.sight.name}">{words.sight_label(judged.sight)}</span>
      <b class="earned">"{judged.points}"</b>
      if theirs is some(points) { <small class="theirs">"Your friend: {points}"</small> }
    </span>
  </button>
}

view SketchLegend() {
  <Legend>
    <span><svg viewBox="-12 -12 24 24" aria-hidden="true"><PieceMark/></svg>"Your piece"</span>
  </Legend>
}

// It's smaller than the other two marks, so that it can lie on either without hiding it.
view PieceMark() { <circle class="yours" r="5.5"/> }

// The table without its guests, cropped to leave out their aisle.
view Sketch(layout: Layout, piece: Point) {
  <svg viewBox="50 55 {room.width - 100.0} {room.height - 110.0}" aria-hidden="true">
    <path class="wood" d={svg.outline(layout.table.corners)}/>
    <Setting layout={layout} piece={piece} is_unfolded={true}/>
    <g transform="{svg.moved_to(layout.middle)} scale(3)"><MiddleMark at={Point {}}/></g>
    <g transform="{svg.moved_to(layout.answer)} scale(2.4)"><FairMark at={Point {}}/></g>
    <g transform="{svg.moved_to(piece)} scale(2.4)"><PieceMark/></g>
  </svg>
}
