import json
import test_tabs { css, open_tab, role, wait }
import ../rules/diary { Diary }
import ../testing/games { layouts_of, mixed, perfect, rehearsal_card, rehearsing, resumed }
import ../testing/reading { is_at, is_laying, masthead, points_so_far }
import ../testing/steps { choose, finish_rehearsal, nudge_and_serve, put, serve, serve_by_keys }

with test_tabs

test "each of the eight names opens its own warm-up, with the piece at its start" {
  (word, title) = each(
    ("teapot", "The Teapot"),
    ("sugar", "The Sugar"),
    ("cloth", "The Cloth"),
    ("cake", "The Cake"),
    ("corner", "The Corner"),
    ("candle", "The Candle"),
    ("runner", "The Runner"),
    ("border", "The Border"),
  )
  tab = open_tab("/?rehearse={word}")
  expect tab.texts(css("h1")) == [title] and is_laying(tab, "Warm-up")
  expect masthead(tab) == "Rehearsal" and tab.count(css(".masthead .unserved")) == 5
}

test "any other name shows the invitation, and says so" {
  tab = open_tab("/?rehearse={each("soup", "square", "Cake", "")}")
  expect tab.texts(role(:alert)) == ["There's no such course to rehearse."]
  expect tab.is_visible("Lay today's banquet")
}

test "an address that names a banquet ignores the rehearsal" {
  word = each("cake", "soup")
  tab = open_tab("/?banquet=1&rehearse={word}")
  expect masthead(tab) == "Banquet 1 · 0 points" and tab.count(role(:alert)) == 0
  tab.visit("/?rehearse={word}&banquet=0")
  expect tab.texts(role(:alert)) == ["That link's banquet doesn't exist. They run from 1 to 9999."]
}

test "the warm-up has a construction and a verdict, but no points" {
  tab = open_tab("/?rehearse=teapot")
  put(tab, layouts_of(:teapot, 1)[0].middle)
  tab.click("Pour the tea")
  wait(1s)  // The first arc is being drawn by now.
  expect tab.count(css(".compass")) == 1
  tab.click("Skip to the verdict")
  expect tab.texts(css(".sight")) == ["Taken for the middle"] and tab.count(css(".outcry")) == 1
  expect tab.count(css(".points")) == 0 and points_so_far(tab).is_empty()
  expect tab.count(css(".masthead [aria-current]")) == 0
}

test "a table's points reach the masthead with its verdict" {
  tab = rehearsing(:teapot, [[30, 5]])
  expect is_laying(tab, "Table 2 of 5")
    and tab.count(css(".masthead li:nth-child(2)[aria-current]")) == 1
  put(tab, rehearsal.missed_by(layouts_of(:teapot, 1)[2], 25))
  tab.press("enter")
  expect points_so_far(tab) == ["96"]
  tab.click("Skip to the verdict")
  expect points_so_far(tab) == ["96", "50"] and tab.texts(css(".points")) == ["50 / 100"]
}

test "a sliding piece starts at the end that was dealt, whichever that is" {
  set_time_limit(2m)
  table = each(0..6)
  tab = rehearsing(:border, [perfect[..table]])
  start = Rehearsal(:border, 1).tables()[table].start
  expect is_at(tab, ".piece", start.x, start.y)
}

test "the card has the five sketches, and each opens its verdict again" {
  set_time_limit(2m)
  tab = open_tab("/?rehearse=teapot")
  finish_rehearsal(tab, :teapot, 1, mixed)
  expect tab.texts(css(".earned")) == ["100", "96", "86", "50", "20"]
  expect points_so_far(tab) == tab.texts(css(".earned"))
  expect tab.texts(css(".tile .sight"))[..4] == ["Seen truly", "Seen truly", "Seen truly", "Close"]
  layout = layouts_of(:teapot, 1)[4]
  place = rehearsal.missed_by(layout, 25)
  expect is_at(tab, ".tiles li:nth-child(4) .piece", place.x, place.y)
  expect is_at(tab, ".tiles li:nth-child(4) g:has(> .fair)", layout.answer.x, layout.answer.y)
  tab.click(css(".tiles li:nth-child(4) button"))
  tab.click("Skip to the verdict")
  expect tab.texts(css(".points")) == ["50 / 100"] and is_at(tab, ".piece", place.x, place.y)
  tab.click("See your card")
  tab.click("Back to the invitation")
  expect tab.is_visible("Lay today's banquet")
}

test "while a sketch's construction is drawn again, the heading and the masthead say which it is" {
  tab = rehearsal_card(:teapot, [mixed])
  tab.click(css(".tiles li:nth-child(4) button"))
  expect tab.is_visible("Skip to the verdict")
  expect tab.texts(css(".brief .eyebrow")) == ["Table 4 of 5 · Equally far from three points"]
  expect points_so_far(tab) == ["100", "96", "86", "50", "20"]
  expect tab.texts(css(".masthead [aria-current]")) == ["50"]
}

test "a reload keeps the place, and only a way in leaves the card for a new rehearsal" {
  set_time_limit(2m)
  tab = rehearsing(:cake, [perfect[..5]])
  tab.reload()
  expect is_laying(tab, "Table 5 of 5")
  put(tab, rehearsal.missed_by(layouts_of(:cake, 1)[5], 10))
  tab.press("enter")
  tab.reload()
  expect tab.texts(css(".earned")) == ["100", "100", "100", "100", "86"]
  expect is_laying(open_tab("/?rehearse=cake"), "Warm-up")
  tab.click("Rehearse again")
  expect is_laying(tab, "Warm-up") and points_so_far(tab).is_empty()
  tab.reload()
  serve(tab, layouts_of(:cake, 2)[0].answer)
  expect tab.texts(css(".miss")) == ["0 cm from the fair spot"]
  tab.back()
  expect tab.texts(css(".earned")) == ["100", "100", "100", "100", "86"]
  tab.click("Rehearse again")
  expect is_laying(tab, "Table 1 of 5")
}

test "the number of a card that this browser hasn't earned is ignored" {
  tab = rehearsing(:cake, [perfect, [0, 5]])
  tab.visit("/?rehearse=cake&card={each("0", "2", "3", "tea", "99999999999999999999")}")
  expect is_laying(tab, "Table 2 of 5") and points_so_far(tab) == ["96"]
}

test "a table is served once, whether or not the other tab has heard of it" {
  set_time_limit(2m)
  is_heard = each(true, false)
  layout = layouts_of(:candle, 1)[1]
  first = rehearsing(:candle, [[0]])
  behind = first.stored(:local, "rehearsals")
  second = open_tab("/?rehearse=candle", browser: if is_heard { "tab" } else { "deaf" })
  if not is_heard { second.store(:local, "rehearsals", behind) }
  put(second, layout.middle)
  serve(first, layout.answer)
  if is_heard {
    second.press("enter")
    expect is_laying(second, "Table 2 of 5") and second.is_disabled("Pin the ribbon")
  } else {
    second.store(:local, "rehearsals", first.stored(:local, "rehearsals"), is_heard: false)
    serve(second, layout.middle)
    expect second.texts(css(".points")) == ["100 / 100"]
  }

  expect points_so_far(first) == ["100"] and points_so_far(second) == ["100"]
}

test "a tab whose rehearsal is finished in another shows its card, and keeps to it" {
  first = rehearsing(:cake, [perfect[..5]])
  second = open_tab("/?rehearse=cake")
  serve_by_keys(first)
  choose(first, "See your card")
  earned = first.texts(css(".earned"))
  choose(first, "Rehearse again")
  serve_by_keys(first)
  expect earned.size == 5 and second.texts(css(".earned")) == earned
  second.reload()
  expect second.texts(css(".earned")) == earned
}

type Turn = banquet | cake | cloth

// Each tab begins a task, goes on with the other's, and serves at a banquet in between.
const turns: List<(Bool, Turn)> = [
  (false, :cake), (true, :cake), (true, :banquet), (true, :cloth), (false, :cloth),
  (false, :banquet), (false, :cake), (true, :cloth),
]

test "whichever tab serves whatever, one placement is saved and nothing else is touched" {
  set_time_limit(2m)
  first = resumed(0, address: "/?banquet=1&friend=1-2-3-4-5-6-7-8")
  second = open_tab("/?rehearse=cake")
  var kept = Diary()
  for (is_first, turn) in turns {
    tab = if is_first { first } else { second }
    ledger = tab.stored(:local, "ledger")
    tab.visit(
      if turn == :banquet { "/?banquet=1" } else { "/?rehearse={turn.name}&friend=9-9-9-9-9-9-9-9" }
    )
    nudge_and_serve(tab)
    expect (tab.stored(:local, "ledger") == ledger) == (turn != :banquet)
    expect tab.stored(:local, "friend/1") == "1-2-3-4-5-6-7-8"
    now = json.decode<Diary>(tab.stored(:local, "rehearsals") else json.encode(Diary()))
    for kind in Kind.all {
      (before, after) = (kept.served(kind), now.served(kind))
      expect after.size == before.size + (if kind.name == turn.name { 1 } else { 0 })
      expect after[..before.size] == before
    }

    kept = now
  }
}
