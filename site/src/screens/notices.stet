// What the page says when saved games can't be read, or a game can't be saved.
import ../saved

pub view AfreshNotice() {
  if saved.is_ledger_afresh { <Afresh lost="banquets"/> }
}

pub view BanquetNotices() {
  <AfreshNotice/>
  if saved.is_course_unsaved { <Unsaved game="banquet"/> }
}

pub view RehearsalNotices() {
  if saved.is_diary_afresh { <Afresh lost="rehearsals"/> }
  if saved.is_table_unsaved { <Unsaved game="rehearsal"/> }
}

view Afresh(lost: Str) {
  <p class="alert warning" role="alert">
    "Your saved {lost} couldn't be read, so you're starting afresh."
  </p>
}

view Unsaved(game: Str) {
  <p class="alert warning" role="alert">"This device couldn't save your {game}."</p>
}
