import ../saved

pub view AfreshNotice() {
  if saved.is_starting_afresh { <Notice lost="banquets"/> }
}

pub view RehearsalsAfreshNotice() {
  if saved.is_rehearsing_afresh { <Notice lost="rehearsals"/> }
}

view Notice(lost: Str) {
  <p class="alert warning" role="alert">
    "Your saved {lost} couldn't be read, so you're starting afresh."
  </p>
}
