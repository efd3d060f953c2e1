import ../saved

pub view AfreshNotice() {
  if saved.is_starting_afresh { <Notice lost="banquets"/> }
}

pub view RehearsalNotices() {
  if saved.is_rehearsing_afresh { <Notice lost="rehearsals"/> }
  if saved.is_rehearsal_unsaved {
    <p class="alert warning" role="alert">"This device couldn't save your rehearsal."</p>
  }
}

view Notice(lost: Str) {
  <p class="alert warning" role="alert">
    "Your saved {lost} couldn't be read, so you're starting afresh."
  </p>
}
