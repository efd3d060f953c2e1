import json
import test_tabs { BrowserTab, css, open_tab, wait }
import ../rules/banquet { Banquet }
import ../rules/ledger { Ledger }
import ../testing/games { card_of_three, early_slips, finished, opened, perfect, rehearsal_card }
import ../testing/reading { is_in_view, is_over, masthead }
import ../testing/steps { choose, choose_by_keys, forget_this, serve, sit_down }

with test_tabs

fn forget(tab: BrowserTab, number: Number) {
  tab.visit("/?banquet={number}")
  forget_this(tab)
}

const teapot = "Equally far from three points"
const runner = "Parallel lines"
const asked = "Forget banquet 1? You can't undo this, and you can't play it again."
const told = "Banquet 1 is forgotten."

fn row(tab: BrowserTab, relation: Str) -> Text {
  tab.texts(css("tr", showing: relation))[0].replace("{relation} ", "").replace(" Rehearse", "")
}

fn rows(tab: BrowserTab) -> List<Text> { tab.texts(css(".record tbody tr:has(a)")) }

test "a forgotten banquet leaves the record, and stays out after a reload" {
  tab = card_of_three(1)
  expect is_over(tab, "3 banquets")
  expect row(tab, teapot) == "47 1 of 3 0 of 3 20%" and row(tab, runner) == "71 2 of 3 1 of 3 33%"
  forget_this(tab)
  expect tab.address() == "/" and tab.is_visible(told) and tab.is_visible("Lay today's banquet")
  sit_down(tab, 2)
  for _ in 0..2 {
    expect tab.texts(css(".total")) == ["739 / 800"] and is_over(tab, "2 banquets")
    expect row(tab, teapot) == "70 1 of 2 0 of 2 20%" and row(tab, runner) == "100 2 of 2 0 of 2 0%"
    tab.reload()
  }
}

test "forgetting the good banquets leaves the poor one's figures" {
  tab = card_of_three(3)
  forget_this(tab)
  expect tab.is_visible("Banquet 3 is forgotten.")
  tab.visit("/?banquet=2")
  expect row(tab, teapot) == "21 0 of 2 0 of 2 40%" and row(tab, runner) == "57 1 of 2 1 of 2 50%"
  forget_this(tab)
  tab.visit("/?banquet=1")
  expect is_over(tab, "1 banquet") and row(tab, teapot) == "2 0 of 1 0 of 1 Too wild to tell"
}

test "another card, and the order of its record, are as if the banquet had never been played" {
  tab = card_of_three(1)
  before = rows(tab).map(line => line[..8])
  forget_this(tab)
  tab.visit("/?banquet=2")
  never_played = open_tab("/?banquet=2", browser: "other")
  never_played.store(:local, "ledger", json.encode(finished([2, 3], early_slips)))
  expect tab.screen() == never_played.screen() and rows(tab).map(line => line[..8]) != before
}

type Refusal = keep | escape | reload | back

test "nothing is forgotten without a yes" {
  tab = opened(finished([1, 2, 3], early_slips), "/")
  sit_down(tab, 1)
  before = tab.stored(:local, "ledger")
  for refusal in Refusal.all {
    choose(tab, "Forget this banquet")
    expect tab.is_visible(asked) and tab.is_focused("Keep it")
    match refusal {
      :keep => choose(tab, "Keep it")
      :escape => tab.press("escape")
      :reload => tab.reload()
      :back => {
        tab.back()
        tab.forward()
      }
    }

    expect not tab.is_visible(asked) and tab.stored(:local, "ledger") == before
    expect tab.texts(css(".total")) == ["615 / 800"] and is_over(tab, "3 banquets")
  }
}

test "the invitation tells of it until the player leaves or reloads" {
  way_out = each(none, some("Lay today's banquet"), some("Rehearse the Cake"))
  tab = card_of_three(1)
  forget_this(tab)
  wait(10s)  // A notice that faded by itself would be gone by now.
  expect tab.is_visible(told)
  if way_out is some(link) {
    choose(tab, link)
    tab.back()
  } else {
    tab.reload()
  }

  expect tab.address() == "/" and not tab.is_visible(told)
}

test "a rehearsal's card follows the record, keeps its own figures, and can't be forgotten" {
  set_time_limit(2m)
  card = rehearsal_card(:teapot, [perfect])
  diary = card.stored(:local, "rehearsals")
  tab = card_of_three(1)
  for number, average in [47, 70, 100] {
    expect card.is_visible("At banquets you average {average}.")
    forget(tab, number + 1)
    expect card.texts(css(".total")) == ["Average 100"]
      and card.texts(css(".history li")) == ["100"]
  }

  for _ in 0..2 {
    expect not card.has_text(css("main"), "At banquets")
    expect not card.is_visible("Forget this banquet") and card.stored(:local, "rehearsals") == diary
    card.reload()
  }
}

test "a banquet that's under way keeps its place and its friend, and counts once it's finished" {
  set_time_limit(2m)
  tab = opened(finished([1, 2, 3], early_slips), "/?banquet=4&friend=88-45-100-7-63-92-14-71")
  for i, course in Banquet(4).courses {
    if i == 2 {
      forget(tab, 1)
      tab.visit("/?banquet=4")
      expect tab.texts(css(".brief .eyebrow"))[0].starts_with("Course 3 of 8")
      expect masthead(tab) == "Banquet 4 · 200 points · 480 to beat"
    }

    serve(tab, course.layout.answer)
    choose(tab, if i < 7 { "Next course" } else { "See your card" })
  }

  expect is_over(tab, "3 banquets") and row(tab, teapot) == "80 2 of 3 0 of 3 13%"
}

test "a record in another tab follows, even if two tabs are asking at once" {
  (first, second, third) = (card_of_three(1), open_tab("/?banquet=2"), open_tab("/?banquet=3"))
  if each(false, true) {
    for target in ["Forget this banquet", "Forget it"] {
      for tab in [first, second] { choose(tab, target) }
    }
  } else {
    for tab in [first, second] { forget_this(tab) }
  }

  for _ in 0..2 {
    expect is_over(third, "1 banquet") and rows(third).size == 8
    expect rows(third).all(line => line.ends_with(" 100 1 of 1 0 of 1 0% Rehearse"))
    third.reload()
  }
}

test "a tab that missed the news neither brings a banquet back nor loses a new one" {
  tab = card_of_three(1)
  var ahead = finished([1, 2, 3, 4], early_slips)
  ahead.forget(2)
  tab.store(:local, "ledger", json.encode(ahead), is_heard: false)
  forget_this(tab)
  expect json.decode<Ledger>(tab.stored(:local, "ledger") else "").recorded() == [3, 4]
}

test "the invitation doesn't say that a banquet is forgotten if the ledger no longer had it" {
  tab = card_of_three(1)
  tab.store(:local, "ledger", json.encode(finished([2], early_slips)), is_heard: false)
  forget_this(tab)
  expect tab.address() == "/" and not tab.is_visible(told)
}

test "on a phone, the question shows with both its buttons, and so does the notice after it" {
  tab = card_of_three(1)
  tab.resize(390, 700)
  tab.set_storage_full(each(false, true))
  choose(tab, "Forget this banquet")
  wait(1s)  // The dialog is measured once it has finished opening.
  for target in [css("dialog"), "Keep it", "Forget it"] { expect is_in_view(tab, target, 390, 700) }
  expect tab.is_visible(asked) and tab.is_focused("Keep it")
  expect not tab.overflows_horizontally(css("dialog"))
  expect not tab.overflows_horizontally(css("html"))
  expect not tab.overflows_horizontally(css(".results"))
  choose(tab, "Forget it")
  expect is_in_view(tab, css(".brief .alert"), 390, 700)
}

test "by keys, Enter twice keeps the banquet, and it takes a Tab to forget it" {
  tab = card_of_three(1)
  tab.resize(390, 700)
  choose_by_keys(tab, "Forget this banquet")
  expect tab.is_visible(asked)
  wait(each(0s, 1s))  // The second Enter may be half of a double press, or one of its own.
  tab.press("enter")
  expect not tab.is_visible(asked) and is_over(tab, "3 banquets")
  expect tab.is_focused("Forget this banquet")
  for target in ["Forget this banquet", "Forget it"] { choose_by_keys(tab, target) }
  expect tab.is_focused(css("p", text: told))
  tab.press("tab")
  expect tab.is_focused("Lay today's banquet")
}

test "a forgotten banquet has no card and can't be played again, by Back or by a friend's link" {
  tab = card_of_three(1)
  forget_this(tab)
  if each(true, false) { tab.back() } else { tab.visit("/?banquet=1&friend=1-2-3-4-5-6-7-8") }
  expect tab.texts(css("h1")) == ["You've forgotten banquet 1"] and is_over(tab, "2 banquets")
  expect tab.count(css(".total, .tile, .playable")) == 0
  choose(tab, "Back to the invitation")
  expect tab.is_visible("Lay today's banquet") and not tab.is_visible(told)
}

test "another tab at the same card drops its question, and has no record once none is left" {
  (tab, other) = (card_of_three(1), open_tab("/?banquet=1"))
  choose(other, "Forget this banquet")
  forget_this(tab)
  expect other.texts(css("h1")) == ["You've forgotten banquet 1"] and not other.is_visible(asked)
  expect is_over(other, "2 banquets")
  for number in [2, 3] { forget(tab, number) }
  expect other.count(css(".record")) == 0
}

// The tests' clock starts on the day of banquet 60.
test "a forgotten banquet is never offered, even if it's today's" {
  tab = opened(finished([59, 60, 61]), "/?banquet=60")
  forget_this(tab)
  expect tab.texts(css(".primary")) == ["Lay another banquet"]
  choose(tab, "Lay another banquet")
  expect tab.address() == "/?banquet=58"
  for number in [60, 61] {
    tab.visit("/?banquet={number}")
    choose(tab, "Another banquet")
    expect tab.address() == "/?banquet=58"
  }
}
