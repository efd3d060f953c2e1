import ../saved

pub view AfreshNotice() {
  if saved.is_starting_afresh {
    <p class="alert warning" role="alert">
      "Your saved banquets couldn't be read, so you're starting afresh."
    </p>
  }
}
