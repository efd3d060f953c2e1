// Several tabs, some of whose saves fail.
import json
import random
import test_tabs { BrowserTab, css, open_tab, role }
import ./testing/games { answers, card_of_three, early_slips, finished, layouts_of, moves, resumed }
import ./testing/reading { has_points, is_in_view, is_laying, is_over, obscured, position }
import ./testing/steps { choose, forget_this, go_on, serve_and_go_on, serve_by_keys, sit_down }
import ./words

with test_tabs

const banquet_warning = "This device couldn't save your banquet."
const rehearsal_warning = "This device couldn't save your rehearsal."

test "a tab that couldn't save a course saves it later, along with what another tab served" {
  set_time_limit(2m)
  (first, second) = (open_tab("/?banquet=9"), open_tab("/?banquet=4"))
  first.set_storage_full(true)
  serve_and_go_on(first, answers(9)[0])
  first.set_storage_full(false)
  serve_and_go_on(second, answers(4)[0])
  for course in 1..8 { serve_and_go_on(first, answers(9)[course]) }
  for tab in [first, second] { tab.reload() }
  expect first.texts(css(".total")) == ["800 / 800"]
  expect is_laying(second, "Course 2 of 8") and has_points(second, 100)
}

test "a tab that couldn't forget a banquet does so later, and keeps what another tab forgot" {
  set_time_limit(2m)
  (first, second, third) = (card_of_three(1), open_tab("/?banquet=2"), open_tab("/?banquet=3"))
  first.set_storage_full(true)
  forget_this(first)
  first.set_storage_full(false)
  forget_this(second)
  sit_down(first, 9)
  serve_and_go_on(first, answers(9)[0])
  expect is_over(third, "1 banquet")
  first.reload()
  expect is_laying(first, "Course 2 of 8")
  for number in 1..=2 {
    second.visit("/?banquet={number}")
    expect second.texts(css("h1")) == ["You've forgotten banquet {number}"]
  }
}

test "if two tabs served the same course, the placement that's saved stands" {
  set_time_limit(2m)
  (first, second) = (open_tab("/?banquet=1"), open_tab("/?banquet=1"))
  first.set_storage_full(true)
  steps.serve(first, moves[0])
  expect has_points(first, 13)
  first.set_storage_full(false)
  steps.serve(second, answers(1)[0])
  choose(first, "Next course")
  steps.serve(first, moves[1])
  expect has_points(first, 114)
  for tab in [first, second] {
    tab.reload()
    expect is_laying(tab, "Course 3 of 8") and has_points(tab, 114)
  }
}

test "a tab that couldn't save a rehearsal saves it later, along with another tab's" {
  set_time_limit(2m)
  (first, second) = (open_tab("/?rehearse=cake"), open_tab("/?rehearse=teapot"))
  first.set_storage_full(true)
  serve_and_go_on(first, layouts_of(:cake, 1)[0].answer)
  expect first.is_visible(rehearsal_warning)
  first.set_storage_full(false)
  serve_and_go_on(second, layouts_of(:teapot, 1)[0].answer)
  serve_and_go_on(first, layouts_of(:cake, 1)[1].answer)
  expect is_laying(first, "Table 2 of 5") and not first.is_visible(rehearsal_warning)
  for tab in [first, second] { tab.reload() }
  expect is_laying(first, "Table 2 of 5") and is_laying(second, "Table 1 of 5")
}

test "with storage full, every later course and the card say so, and nothing has to be dismissed" {
  set_time_limit(2m)
  tab = open_tab("/?banquet=1")
  tab.resize(390, 700)
  tab.set_storage_full(true)
  for course in 0..8 {
    expect tab.texts(role(:alert)) == (if course == 0 { [] } else { [banquet_warning] })
    steps.serve(tab, answers(1)[course])
    expect obscured(tab, 390, 700) is none and not tab.is_visible("Dismiss")
    go_on(tab)
  }

  expect tab.texts(css(".total")) == ["800 / 800"] and tab.texts(role(:alert)) == [banquet_warning]
  expect is_in_view(tab, role(:alert), 390, 700)
}

test "the warning goes once the save succeeds" {
  set_time_limit(2m)
  tab = open_tab("/?banquet=1")
  tab.resize(390, 700)
  tab.set_storage_full(true)
  for course in 0..2 { serve_and_go_on(tab, answers(1)[course]) }
  expect tab.is_visible(banquet_warning) and is_in_view(tab, role(:alert), 390, 700)
  tab.set_storage_full(false)
  serve_and_go_on(tab, answers(1)[2])
  for _ in 0..2 {
    expect is_laying(tab, "Course 4 of 8") and has_points(tab, 300) and tab.count(role(:alert)) == 0
    tab.reload()
  }
}

test "a forgetting that couldn't be saved has its own sentence, and covers nothing" {
  tab = card_of_three(1)
  tab.resize(390, 700)
  tab.set_storage_full(true)
  forget_this(tab)
  expect tab.is_visible("That couldn't be saved, so banquet 1 may be back after a reload.")
  expect tab.count(role(:alert)) == 0 and is_in_view(tab, "Lay today's banquet", 390, 700)
  choose(tab, "Lay today's banquet")
  expect is_laying(tab, "Course 1 of 8") and tab.count(role(:alert)) == 0
}

// Banquet 1 begins with one course to go, so that it's soon finished and forgotten.
table Game    | banquet: Number? | task: Kind? {
  old_banquet | 1                | none
  new_banquet | 2                | none
  cake        | none             | :cake
  sugar       | none             | :sugar
}

// Banquets are saved together, and so are rehearsals.
fn Game.is_saved_with(self, other: Game) -> Bool { (@task is none) == (other.task is none) }

// Something that a player did. At a banquet, the ninth thing is to forget it.
data Deed { game: Game, index: Int, place: Point }

fn deeds_at(deeds: [Deed], game: Game) -> List<Deed> { deeds.filter(deed => deed.game == game) }

// The earlier deeds stand.
fn together(earlier: [Deed], later: [Deed]) -> List<Deed> {
  earlier + later.filter(deed => deed.index >= deeds_at(earlier, deed.game).size)
}

fn stored_places(tab: BrowserTab, game: Game) -> List<Point> {
  if game.task is some(kind) {
    text = tab.stored(:local, "rehearsals") else return []
    return json.decode<Diary>(text).served(kind).map(placement => placement.point())
  }

  number = game.banquet else panic("it's one or the other")
  kept = json.decode<Ledger>(tab.stored(:local, "ledger") else "")
  if kept.is_forgotten(number) { kept.places(number) + [Point {}] } else { kept.places(number) }
}

// What a game's screens should warn of, in a tab that has done these things without saving them.
fn warnings(game: Game, kept: [Deed], unsaved: [Deed]) -> List<Text> {
  lost = together(kept, unsaved)[kept.size..].filter(deed => deed.game.is_saved_with(game))
  if game.task is not none {
    return if lost.is_empty() { [] } else { [rehearsal_warning] }
  }

  if lost.any(deed => deed.index < 8) { [banquet_warning] } else { [] }
}

// Goes from the invitation to a game without reloading, and does what comes next there.
fn take_turn(tab: BrowserTab, game: Game, index: Int, key: Str, alerts: [Text]) -> Deed? {
  if game.task is some(kind) {
    choose(tab, words.rehearse(kind))
    expect is_laying(tab, if index % 6 == 0 { "Warm-up" } else { "Table {index % 6} of 5" })
  } else if game.banquet is some(number) {
    sit_down(tab, number)
    if index == 9 {
      expect tab.texts(css("h1")) == ["You've forgotten banquet {number}"]
      choose(tab, "Back to the invitation")
      return none
    }

    if index == 8 {
      expect tab.texts(role(:alert)) == alerts
      forget_this(tab)
      return Deed { game, index, place: Point {} }
    }

    expect is_laying(tab, "Course {index + 1} of 8")
  }

  expect tab.texts(role(:alert)) == alerts
  tab.press(key)
  place = position(tab, ".piece")
  tab.press("enter")
  Deed { game, index, place }
}

test "whichever saves fail, nothing that's saved is lost, and a tab says just when something isn't" {
  set_time_limit(2m)
  var rng = random.new(each(0..20))
  tabs = [resumed(7, address: "/"), open_tab("/")]
  for tab in tabs { tab.set_frame_rate(1) }
  var kept = List.filled_by(7, i => Deed { game: :old_banquet, index: i, place: moves[i] })
  var unsaved = List.filled(2, List<Deed>())
  for _ in 0..16 {
    (who, game, is_full) = (rng.below(2), Game.all[rng.below(Game.all.size)], rng.below(2) == 0)
    tab = tabs[who]
    if rng.below(8) == 0 {
      tab.reload()
      unsaved[who] = []
    }

    tab.set_storage_full(is_full)
    index = deeds_at(together(kept, unsaved[who]), game).size
    alerts = warnings(game, kept, unsaved[who])
    deed = take_turn(tab, game, index, ["left", "right"][who], alerts) else continue
    unsaved[who].push(deed)
    if not is_full {
      kept = together(kept, unsaved[who].filter(it => it.game.is_saved_with(game)))
      unsaved[who].retain(it => not it.game.is_saved_with(game))
    }

    // She's told at once, since she may never come to another course.
    if game.banquet is some(number) and index == 8 {
      expect tab.has_text(role(:status), "couldn't be saved, so banquet {number}") == is_full
      expect tab.count(role(:alert)) == 0
    } else {
      expect tab.texts(role(:alert)) == warnings(game, kept, unsaved[who])
      choose(tab, "A Table Without a Head")
    }

    for checked in Game.all {
      (found, wanted) = (stored_places(tab, checked), deeds_at(kept, checked))
      expect found.size == wanted.size
      for i, place in found { expect place.distance(wanted[i].place) < 0.1 }
    }
  }
}

test "nor does it matter if the tab missed the news, or if making room emptied or damaged storage" {
  news = each(some(json.encode(finished([2], early_slips))), some("garbage"), none)
  tab = resumed(1)
  tab.set_storage_full(true)
  serve_by_keys(tab)
  go_on(tab)
  tab.set_storage_full(false)
  tab.store(:local, "ledger", news, is_heard: each(true, false))
  serve_by_keys(tab)
  go_on(tab)
  kept = json.decode<Ledger>(tab.stored(:local, "ledger") else "")
  expect kept.served(1).size == 3 and kept.places(1)[0] == moves[0]
  expect kept.is_finished(2) == (news is some(text) and text != "garbage")
  expect (tab.stored(:local, "ledger.unread") == "garbage") == (news == "garbage")
}
