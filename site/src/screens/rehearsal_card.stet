// The card that ends a rehearsal.
import ../art/sketch { SketchLegend }
import ../rules/habits
import ../rules/rehearsal { Rehearsal }
import ../rules/verdict { Verdict }
import ../words
import ./card { BackToInvitation, Card, Total }
import ./notices { RehearsalNotices }
import ./progress { Progress }
import ./tiles { Tile, Tiles }

// `verdicts` begins with the warm-up's, which the card leaves out.
pub view RehearsalCard(practice: Rehearsal, verdicts: List<Verdict>, on.review: Int) {
  live wording = words.about(practice.kind)
  live summary = habits.habit(practice.kind, rehearsal.counted(verdicts))

  <Card title={@wording.title} eyebrow="Rehearsal {practice.number} · {@wording.relation}">
    view total() {
      if @summary is some(five) { <Total before="Average " points={five.average_points}/> }
    }
    <RehearsalNotices/>
    <Progress practice={practice} pull={@summary?.pull_percent}/>
    <Tiles is_five={true}>
      for table, judged in verdicts key table {
        if rehearsal.is_warm_up(table) { continue }
        <Tile
          name="Table {table}"
          layout={practice.tables()[table].puzzle.layout}
          judged={judged}
          on.click={on.review(table)}
        />
      }
    </Tiles>
    view links() {
      <SketchLegend/>
      <BackToInvitation/>
      <a class="button primary" href="?rehearse={practice.kind.name}">"Rehearse again"</a>
    }
  </Card>
}
