// What a player does, for the page tests.
import test_tabs { BrowserTab, css, wait }
import ../geometry/point { Point }
import ../rules/banquet { Number }
import ../rules/figure { Kind }
import ../rules/rehearsal
import ./games { layouts_of }

// The page ignores a press that comes just after another in the same place, as half of a double
// one.
fn pause_between_presses() { wait(1s) }

pub fn choose(tab: BrowserTab, target: Str) {
  pause_between_presses()
  tab.click(target)
}

pub fn tab_to(tab: BrowserTab, target: Str) {
  for _ in 0..20 {
    if tab.is_focused(target) { return }
    tab.press("tab")
  }

  panic("Tab never reaches {target}")
}

pub fn choose_by_keys(tab: BrowserTab, target: Str) {
  tab_to(tab, target)
  pause_between_presses()
  tab.press("enter")
}

pub fn put(tab: BrowserTab, place: Point) {
  tab.point_at(css(".playable"), place.x, place.y)
  tab.pointer_down()
  tab.pointer_up()
}

// Moves the piece one step to the right and serves it, which starts its construction.
pub fn nudge_and_serve(tab: BrowserTab) {
  for key in ["right", "enter"] { tab.press(key) }
}

// Serves the piece at this place, and skips to its verdict.
pub fn serve(tab: BrowserTab, place: Point) {
  put(tab, place)
  tab.press("enter")
  tab.click("Skip to the verdict")
}

// Serves the piece one step from its start, and skips to its verdict.
pub fn serve_by_keys(tab: BrowserTab) {
  nudge_and_serve(tab)
  choose(tab, "Skip to the verdict")
}

// Leaves a verdict for the next table, or for the card.
pub fn go_on(tab: BrowserTab) { choose(tab, css(".onward")) }

pub fn serve_and_go_on(tab: BrowserTab, place: Point) {
  serve(tab, place)
  go_on(tab)
}

// Plays a whole banquet to its card, with the pieces at these places.
pub fn finish_banquet(tab: BrowserTab, places: [Point]) {
  for course, place in places {
    serve(tab, place)
    choose(tab, if course < 7 { "Next course" } else { "See your card" })
  }
}

// Plays a whole rehearsal to its card, missing by these distances.
pub fn finish_rehearsal(tab: BrowserTab, kind: Kind, number: Int, misses: [Int]) {
  for table, layout in layouts_of(kind, number) {
    serve(tab, rehearsal.missed_by(layout, misses[table]))
    choose(tab, if table < 5 { "Next table" } else { "See your card" })
  }
}

// Goes from the invitation to a banquet, without loading the page again.
pub fn sit_down(tab: BrowserTab, number: Number) {
  tab.type(css("#number"), "{number}")
  choose(tab, "Sit down")
}

// Forgets the banquet whose card is on show.
pub fn forget_this(tab: BrowserTab) {
  for target in ["Forget this banquet", "Forget it"] { choose(tab, target) }
}
