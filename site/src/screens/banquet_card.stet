// The card that ends a banquet, with the record under it.
import ../art/sketch { SketchLegend }
import ../rules/banquet { Banquet, best_total }
import ../rules/figure { Kind }
import ../rules/score { Points }
import ../rules/verdict { Verdict }
import ../words
import ./card { AnotherBanquet, Card, Total }
import ./forgetting { ForgetButton }
import ./friend { Challenge, Comparison }
import ./notices { BanquetNotices }
import ./record { Record }
import ./tiles { Tile, Tiles }

pub view BanquetCard(
  feast: Banquet,
  verdicts: List<Verdict>,
  friend: List<Points>?,
  on.review: Int,
) {
  live total = banquet.total(verdicts)

  <Card title={words.rank(@total)} eyebrow="For services at banquet {feast.number}, you are named">
    view total() { <Total points={@total} after=" / {best_total}"/> }
    <BanquetNotices/>
    <Comparison total={@total} friend={friend}/>
    <div class="panels findings">
      <Finding
        class="keen"
        title="You see well"
        kinds={banquet.kinds_seen(verdicts, :keen)}
        otherwise="Nothing came within {score.keen_miss} cm this time."
      />
      <Finding
        class="middling"
        title="You confuse with the simple middle"
        kinds={banquet.kinds_seen(verdicts, :middling)}
        otherwise="Nothing. The middle never fooled you."
      />
    </div>
    <Tiles>
      for course, judged in verdicts key course {
        <Tile
          name={words.about(judged.kind).relation}
          layout={feast.courses[course].layout}
          judged={judged}
          theirs={friend?.get(course)}
          on.click={on.review(course)}
        />
      }
    </Tiles>
    view links() {
      <SketchLegend/>
      if banquet.weakest(verdicts) is some(course) {
        kind = verdicts[course].kind
        <a class="button ivory" href="?rehearse={kind.name}">{words.rehearse(kind)}</a>
      }
      <Challenge number={feast.number} verdicts={verdicts}/>
      <AnotherBanquet after={feast.number}/>
    }
    view small_print() { <ForgetButton number={feast.number}/> }
    view below() { <Record/> }
  </Card>
}

view Finding(title: Str, kinds: List<Kind>, otherwise: Str, ...section) {
  <section ...>
    <h2>{title}</h2>
    if kinds.is_empty() {
      <p>{otherwise}</p>
    } else {
      <ul>
        for kind in kinds key kind.name { <li>{words.about(kind).relation}</li> }
      </ul>
    }
  </section>
}
