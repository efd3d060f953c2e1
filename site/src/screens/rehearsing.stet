// One rehearsal, from its warm-up to its card.
import router
import ../rules/diary { Ordinal, table_count }
import ../rules/figure { Kind }
import ../rules/rehearsal { Rehearsal }
import ../saved
import ./course { Course }
import ./masthead { Masthead }
import ./notices { RehearsalNotices }
import ./rehearsal_card { RehearsalCard }
import ./round { Round, pacing }

// `card` is the number in the address, if it has one.
pub view Rehearsing(kind: Kind, card: Int?) {
  // This doesn't follow the diary, or finishing one rehearsal would skip its card for the next.
  var number = saved.diary.opened(kind, card)

  // The diary can lose this rehearsal, if another tab starts afresh.
  live is_gone_from_diary = @number > saved.diary.current(kind)

  task follow_the_address {
    restart on card, @is_gone_from_diary

    @number = saved.diary.opened(kind, card)
  }

  <Tables key={@number} kind={kind} number={@number}/>
}

view Tables(kind: Kind, number: Ordinal) {
  live practice = Rehearsal(kind, number)
  live verdicts = @practice.verdicts(saved.diary)
  live pace = pacing(@verdicts)

  // Without its number, the address would begin another rehearsal at a reload.
  task keep_the_card {
    run while @verdicts.size == table_count

    router.replace("?rehearse={kind.name}&card={number}")
  }

  <Masthead
    course_count={table_count}
    first_counted={rehearsal.first_counted}
    settled={@pace.settled}
    current={@pace.current}
  >
    "Rehearsal"
  </Masthead>
  <Round
    pace={@pace}
    course_count={table_count}
    course={table => Course.rehearsed(@practice, table)}
    onward="Next table"
    on.serve={saved.rehearse(kind, number, value.index, value.piece)}
  >
    view notices() { <RehearsalNotices/> }
    view card() {
      <RehearsalCard practice={@practice} verdicts={@verdicts} on.review={@pace.review(value)}/>
    }
  </Round>
}
