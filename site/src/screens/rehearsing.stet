// One rehearsal, from its warm-up to its card.
import router
import ../geometry/point { Point }
import ../rules/diary { Ordinal, table_count }
import ../rules/figure { Kind }
import ../rules/rehearsal { Rehearsal }
import ../saved
import ./afresh { RehearsalNotices }
import ./card { RehearsalCard }
import ./course { Course }
import ./masthead { Masthead }
import ./placing { Placing }
import ./reveal { Reveal }

// `card` is the number in the address, if it has one.
pub view Rehearsing(kind: Kind, card: Int?) {
  // This doesn't follow the diary, or finishing one rehearsal would skip its card for the next.
  var number = saved.diary.opened(kind, card)

  // The diary can lose this rehearsal, if another tab starts afresh.
  live is_lost = @number > saved.diary.current(kind)

  task follow_the_address {
    restart on card, @is_lost

    @number = saved.diary.opened(kind, card)
  }

  <Tables key={@number} kind={kind} number={@number}/>
}

view Tables(kind: Kind, number: Ordinal) {
  // The table whose construction or verdict is on show.
  var reviewing: Int? = none

  // A table's points are kept off the masthead until its construction has been drawn.
  var withheld: Int? = none

  live practice = Rehearsal(kind, number)
  live verdicts = @practice.verdicts(saved.diary)
  live next = @verdicts.size

  // Without its number, the address would begin another rehearsal at a reload.
  task keep_the_card {
    run while @next == table_count

    router.replace("?rehearse={kind.word}&card={number}")
  }

  fn serve(table: Int, piece: Point) {
    saved.rehearse(kind, number, table, piece)
    @reviewing = table
    @withheld = table
  }

  <Masthead
    course_count={table_count - 1}
    settled={rehearsal.counted(@verdicts[..min(@withheld else @next, @next)])}
    current={(@reviewing else @next) - 1}
  >
    "Rehearsal"
  </Masthead>
  if @reviewing is some(table) and @verdicts.get(table) is some(judged) {
    <Reveal
      key={table}
      course={Course.rehearsed(@practice, table)}
      judged={judged}
      onward={if @next < table_count { "Next table" } else { "See your card" }}
      on.verdict={@withheld = none}
      on.done={@reviewing = none}
    >
      <RehearsalNotices/>
    </Reveal>
  } else if @next < table_count {
    <Placing key={@next} course={Course.rehearsed(@practice, @next)} on.serve={serve(@next, value)}>
      <RehearsalNotices/>
    </Placing>
  } else {
    <RehearsalCard practice={@practice} verdicts={@verdicts} on.review={@reviewing = value}/>
  }
}
