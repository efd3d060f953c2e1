import json
import test_tabs { BrowserTab, css }
import ../geometry/point { Point }
import ../rules/diary { Diary }
import ../rules/figure { Kind }
import ../rules/placement { Placement }
import ../testing/games { card_with, layouts_of, mixed, perfect, rehearsal_card, slip, with_saved }
import ../testing/reading { is_over }
import ../testing/steps { finish_rehearsal, serve }

with test_tabs

fn history(tab: BrowserTab) -> List<Text> { tab.texts(css(".history li")) }

test "a first rehearsal has its own average alone, and a better second one is a new best" {
  set_time_limit(2m)
  tab = rehearsal_card(:teapot, [mixed])
  expect tab.texts(css(".total")) == ["Average 70"] and history(tab) == ["70"]
  expect not tab.is_visible("A new best.") and not tab.has_text(css("main"), "At banquets")
  tab.click("Rehearse again")
  finish_rehearsal(tab, :teapot, 2, perfect)
  for _ in 0..2 {
    expect tab.texts(css(".total")) == ["Average 100"] and tab.texts(css(".lean")) == ["0%"]
    expect history(tab) == ["70", "100"] and tab.is_visible("A new best.")
    tab.reload()
  }

  tab.back()
  expect history(tab) == ["70"] and not tab.is_visible("A new best.")
}

test "equaling the best isn't a new one, and nor is beating it by less than shows" {
  (played, averages) = each(
    ([mixed, perfect, perfect], "70 100 100"),
    ([mixed, [0, 0, 0, 0, 0, 3], perfect], "70 100 100"),
  )
  tab = rehearsal_card(:teapot, played)
  expect history(tab).join(" ") == averages and not tab.is_visible("A new best.")
}

test "the history has the last ten, and only of its own task" {
  set_time_limit(2m)
  tab = rehearsal_card(:teapot, [mixed] + List.filled(11, perfect))
  expect history(tab) == List.filled(10, "100")
  tab.visit("/?rehearse=cake")
  finish_rehearsal(tab, :cake, 1, [0, 25, 25, 25, 25, 25])
  expect history(tab) == ["50"] and not tab.is_visible("A new best.")
}

test "a best that's too old to be listed still has to be beaten" {
  tab = rehearsal_card(:sugar, [perfect] + List.filled(10, mixed) + [[0, 5, 5, 5, 5, 5]])
  expect history(tab)[8..] == ["70", "96"] and not tab.is_visible("A new best.")
}

// The first card of a task, with each piece this fraction of the way to the simple middle.
fn card_with_pulls(kind: Kind, pulls: [F64]) -> BrowserTab {
  var kept = Diary()
  for table, layout in layouts_of(kind, 1) {
    place = layout.allowed(layout.answer.toward(layout.middle, pulls[table]))
    kept.serve(kind, 1, table, Placement { x: place.x, y: place.y })
  }

  with_saved("rehearsals", json.encode(kept), "/?rehearse={kind.name}&card=1")
}

test "two borders of five on the middle are a pull of 40%, whatever the warm-up was" {
  tab = card_with_pulls(:border, [1.0, 0.0, 1.0, 0.0, 1.0, 0.0])
  (keen, middling) = ("Seen truly", "Taken for the middle")
  expect tab.texts(css(".tile .sight")) == [keen, middling, keen, middling, keen]
  expect tab.texts(css(".lean")) == ["40%"]
}

test "wild tries are left out of the pull" {
  (last, pull) = each((3.0, "Too wild to tell"), (1.0, "100%"))
  expect card_with_pulls(:teapot, [0.0, 3.0, 3.0, 3.0, 3.0, last]).texts(css(".lean")) == [pull]
}

test "the card gives the record's average, and the banquet and the record stay as they were" {
  set_time_limit(2m)
  tab = card_with([slip(:teapot, 486.0, 242.0)])
  before = tab.screen()
  tab.visit("/?rehearse=teapot")
  finish_rehearsal(tab, :teapot, 1, perfect)
  expect tab.is_visible("At banquets you average 2.")
  tab.visit("/?banquet=1")
  expect tab.texts(css(".total")) == ["702 / 800"] and tab.screen() == before
  expect is_over(tab, "1 banquet")
  expect tab.texts(css("tr", showing: "three points"))
    == ["Equally far from three points 2 0 of 1 0 of 1 Too wild to tell Rehearse"]
}

test "an unfinished banquet gives no average" {
  tab = rehearsal_card(:runner, [perfect])
  tab.visit("/?banquet=1")
  serve(tab, Point { x: 528.5, y: 337.0 })
  tab.visit("/?rehearse=runner&card=1")
  expect history(tab) == ["100"] and not tab.has_text(css("main"), "At banquets")
}
