import random
import test_tabs { css, open_tab }
import ../testing/games { answers, first_link, resumed, slip, with_slips }
import ../testing/reading { masthead }
import ../testing/steps { finish_banquet, nudge_and_serve }

with test_tabs

test "a challenge is a link to the same banquet, with the player's own points" {
  tab = resumed(8, address: "/?banquet=1&friend=1-2-3-4-5-6-7-8")
  tab.click("Challenge a friend")
  copied = tab.copied() else ""
  expect copied.starts_with("I scored 357 of 800")
  expect copied.ends_with("/?banquet=1&friend=13-14-89-48-9-93-7-84")
  expect tab.value(css(".letter")) == copied and tab.is_visible("Copied. Send it to a friend:")
}

test "the card says who won, and shows the friend's points for each course" {
  (last, outcome) = each((70, "You win by 7."), (77, "A diplomatic tie."), (100, "You lose by 23."))
  tab = resumed(8, address: "/?banquet=1&friend=10-20-30-40-50-60-70-{last}")
  expect tab.texts(css(".comparison"))
    == ["Your friend scored {280 + last} at the same tables. {outcome}"]
  expect tab.texts(css(".theirs"))[..2] == ["Your friend: 10", "Your friend: 20"]
}

test "the total to beat shows during play, and is left behind with the banquet" {
  tab = resumed(8, address: "/?banquet=3&friend=10-20-30-40-50-60-70-80")
  expect masthead(tab) == "Banquet 3 · 0 points · 360 to beat"
  tab.visit("/?banquet=1&friend=10-20-30-40-50-60-70-80")
  tab.click("Another banquet")
  expect masthead(tab) == "Banquet 9999 · 0 points"
}

// A browser won't copy for a page that isn't on https.
test "the challenge's text can be reached by keyboard, to be copied by hand" {
  tab = resumed(8)
  tab.press_in("Challenge a friend", "enter")
  tab.press("tab")
  expect tab.is_focused(css(".letter"))
}

test "a friend's points outlast the link, until a later valid challenge replaces them" {
  set_time_limit(2m)
  tab = open_tab(first_link)
  tab.visit("/?banquet=1")
  expect masthead(tab) == "Banquet 1 · 0 points · 480 to beat"
  finish_banquet(tab, with_slips(1, [slip(:teapot, 486.0, 242.0)]))
  expect tab.texts(css(".total")) == ["702 / 800"]
  expect tab.texts(css(".comparison"))
    == ["Your friend scored 480 at the same tables. You win by 222."]
  expect tab.texts(css(".theirs"))[..2] == ["Your friend: 88", "Your friend: 45"]
  tab.visit("/?banquet=2")
  expect masthead(tab) == "Banquet 2 · 0 points"
  tab.visit("/?banquet=1&friend=1-2-3")
  expect masthead(tab) == "Banquet 1 · 702 points · 480 to beat"
  tab.visit("/?banquet=1&friend=1-2-3-4-5-6-7-8")
  tab.visit("/?banquet=1")
  expect masthead(tab) == "Banquet 1 · 702 points · 36 to beat"
}

test "a challenge doesn't begin its banquet, so Another banquet still leads there" {
  set_time_limit(2m)
  tab = open_tab(first_link)
  tab.visit("/?banquet=2")
  finish_banquet(tab, answers(2))
  tab.click("Another banquet")
  expect masthead(tab) == "Banquet 1 · 0 points · 480 to beat"
}

test "a challenge doesn't begin today's banquet, and is there on coming back by the invitation" {
  tab = open_tab("/?banquet=60&friend=1-2-3-4-5-6-7-8")
  tab.click("A Table Without a Head")
  tab.click("Lay today's banquet")
  expect masthead(tab) == "Banquet 60 · 0 points · 36 to beat"
}

type Step = serve | visit | damaged | challenge

test "in two tabs, each banquet keeps its latest challenge, and only serving touches the ledger" {
  set_time_limit(2m)
  var rng = random.new(each(0..8))
  tabs = [resumed(2), open_tab("/?banquet=2")]
  var latest = Map<Int, Int>()
  for turn in 0..12 {
    (tab, number, step) = (tabs[rng.below(2)], 1 + rng.below(2), Step.all[rng.below(4)])
    before = tab.stored(:local, "ledger")
    match step {
      :serve => nudge_and_serve(tab)
      :visit => tab.visit("/?banquet={number}")
      :damaged => tab.visit("/?banquet={number}&friend=1-2-3-4-5-6-7-101")
      :challenge => {
        tab.visit("/?banquet={number}&friend=1-1-1-1-1-1-1-{turn}")
        latest[number] = 7 + turn
      }
    }

    expect step == :serve or tab.stored(:local, "ledger") == before
  }

  for number in 1..=2 {
    tabs[0].visit("/?banquet={number}")
    shown = masthead(tabs[0]).split_text(" · ").list()
    expect shown[2..] == (if latest.get(number) is some(total) { ["{total} to beat"] } else { [] })
  }
}

test "a challenge in a tab that missed the news loses no placement, and no other challenge" {
  tab = resumed(1, address: "/?banquet=1&friend=1-1-1-1-1-1-1-1")
  tab.click("A Table Without a Head")
  other = open_tab("/?banquet=2&friend=2-2-2-2-2-2-2-2")
  nudge_and_serve(other)
  tab.store(:local, "ledger", "newer", is_heard: false)
  tab.back()
  expect tab.stored(:local, "ledger") == "newer"
  expect masthead(open_tab("/?banquet=2")).ends_with(" · 16 to beat")
}
