import test_tabs { css }
import ../testing/games { after, card_with, pulled, resumed, slip }
import ../testing/reading { has_points, is_at, masthead, points_so_far }

with test_tabs

test "the card adds up the courses, and says which were seen and which were confused" {
  tab = resumed(8)
  expect tab.texts(css(".earned")) == ["13", "14", "89", "48", "9", "93", "7", "84"]
  expect tab.texts(css(".total")) == ["357 / 800"] and tab.texts(css("h1")) == ["Nervous Footman"]
  expect tab.texts(css(".findings .keen li"))
    == ["The largest circle", "Three equal angles", "Equal areas"]
  expect tab.texts(css(".findings .middling li"))
    == ["Parallel lines", "Equally far from three points", "A right angle"]
  expect tab.texts(css(".tile .sight"))[3..5] == ["Close", "Astray"]
  expect is_at(tab, ".tiles li:nth-child(2) .piece", 400.0, 300.0)
  expect is_at(tab, ".tiles li:nth-child(2) g:has(> .fair)", 374.8, 355.5)
  expect is_at(tab, ".tiles li:nth-child(2) g:has(> .middle)", 430.4, 298.8)
}

test "720 points earn the highest post, and 719 the next" {
  (x, points, total, post) = each(
    (324.8, "20", "720 / 800", "Grand Master of Ceremonies"),
    (323.8, "19", "719 / 800", "Chief of Protocol"),
  )
  tab = card_with([slip(:teapot, x, 355.5)])
  expect tab.texts(css(".earned"))[1] == points
  expect tab.texts(css(".total")) == [total] and tab.texts(css("h1")) == [post]
}

// The tests' clock starts on the day of banquet 60.
test "today's banquet with every piece on its middle earns the lowest post, and confuses all eight" {
  tab = after(60, pulled(60, 1.0), address: "/")
  expect tab.texts(css(".primary")) == ["See today's card"]
  tab.click("See today's card")
  expect tab.texts(css(".total")) == ["89 / 800"] and tab.texts(css("h1")) == ["Cause of the War"]
  expect tab.texts(css(".findings .keen p")) == ["Nothing came within 12 cm this time."]
  expect tab.texts(css(".findings .middling li")).sorted()
    == Kind.all.map(kind => Text(words.about(kind).relation)).sorted()
}

test "while a sketch's construction is drawn again, the masthead keeps every figure and marks it" {
  tab = resumed(8)
  tab.click(css(".tiles li:nth-child(3) button"))
  expect tab.is_visible("Skip to the verdict") and has_points(tab, 357)
  expect points_so_far(tab) == ["13", "14", "89", "48", "9", "93", "7", "84"]
  expect tab.texts(css(".masthead [aria-current]")) == ["89"]
}

test "a course can be seen again from the card, but not played again" {
  tab = resumed(8)
  tab.click(css(".tiles li:nth-child(3) button"))
  tab.click("Skip to the verdict")
  expect tab.texts(css("h1")) == ["The Cloth"] and tab.texts(css(".points")) == ["89 / 100"]
  expect tab.count(css(".playable")) == 0
  tab.click("See your card")
  expect tab.texts(css(".total")) == ["357 / 800"]
}

test "another banquet starts from nothing, and Back returns to the card" {
  tab = resumed(8)
  tab.click("Another banquet")
  expect masthead(tab) == "Banquet 9999 · 0 points" and tab.count(css(".playable")) == 1
  tab.back()
  expect tab.texts(css(".total")) == ["357 / 800"]
}

const offer = "article a[href^='?rehearse']"

test "the card offers the course that was taken for the middle, over one with fewer points" {
  tab = card_with([slip(:teapot, 486.0, 242.0), slip(:runner, 528.5, 337.0)])
  expect tab.texts(css(".earned"))[..2] == ["13", "2"]
  expect tab.texts(css(offer)) == ["Rehearse the Runner"]
  tab.click("Rehearse the Runner")
  expect tab.address() == "/?rehearse=runner" and tab.texts(css("h1")) == ["The Runner"]
}

test "of several that were taken for the middle, it offers the one with the fewest points" {
  expect resumed(8).texts(css(offer)) == ["Rehearse the Candle"]
}

test "failing those, it offers the worst that wasn't seen truly, or none" {
  expect card_with([slip(:teapot, 486.0, 242.0)]).texts(css(offer)) == ["Rehearse the Teapot"]
  expect card_with([slip(:teapot, 349.8, 355.5), slip(:cake, 378.0, 273.4)]).texts(css(offer))
    == ["Rehearse the Cake"]
  expect card_with([slip(:cake, 410.0, 280.0)]).count(css(offer)) == 0
  expect card_with([]).count(css(offer)) == 0
}

test "the earlier course wins a tie" {
  tab = card_with([slip(:teapot, 349.8, 355.5), slip(:cake, 383.0, 273.4)])
  expect tab.texts(css(".tile:has(.close) .earned")) == ["50", "50"]
  expect tab.texts(css(offer)) == ["Rehearse the Teapot"]
}
