import test_tabs { css }
import ../playing { resumed }

with test_tabs

test "a challenge is a link to the same banquet, with the player's own points" {
  tab = resumed(8, address: "/?banquet=1&friend=1-2-3-4-5-6-7-8")
  tab.click("Challenge a friend")
  copied = tab.copied() else ""
  expect copied.starts_with("I scored 357 of 800")
  expect copied.ends_with("/?banquet=1&friend=13-14-89-48-9-93-7-84")
  expect tab.value(css(".letter")) == copied and tab.is_visible("Copied. Send it to a friend:")
}

test "the card says who won, and shows the friend's points for each course" {
  (last, outcome) = each((70, "You win by 7."), (77, "A diplomatic tie."), (100, "You lose by 23."))
  tab = resumed(8, address: "/?banquet=1&friend=10-20-30-40-50-60-70-{last}")
  expect tab.texts(css(".comparison"))
    == ["Your friend scored {280 + last} at the same tables. {outcome}"]
  expect tab.texts(css(".theirs"))[..2] == ["Your friend: 10", "Your friend: 20"]
}

test "the total to beat shows during play, and is left behind with the banquet" {
  tab = resumed(8, address: "/?banquet=3&friend=10-20-30-40-50-60-70-80")
  expect tab.texts(css(".masthead p")) == ["Banquet 3 · 0 points · 360 to beat"]
  tab.visit("/?banquet=1&friend=10-20-30-40-50-60-70-80")
  tab.click("Another banquet")
  expect tab.texts(css(".masthead p")) == ["Banquet 9999 · 0 points"]
}

// A browser won't copy for a page that isn't on https.
test "the challenge's text can be reached by keyboard, to be copied by hand" {
  tab = resumed(8)
  tab.press_in("Challenge a friend", "enter")
  tab.press("tab")
  expect tab.is_focused(css(".letter"))
}
