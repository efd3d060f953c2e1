// Storage that's full, damaged or from an older release, in one tab and in several.
import json
import random
import test_tabs { BrowserTab, css, open_blank_tab, open_tab, role }
import ./rules/room
import ./testing/games {
  answers, card_of_three, early_slips, finished, first_link, layouts_of, mixed, moves, perfect,
  rehearsing, resumed, with_saved,
}
import ./testing/reading {
  has_points, is_in_view, is_laying, is_over, masthead, obscured, points_so_far, position,
}
import ./testing/steps {
  choose, finish_rehearsal, forget_this, go_on, nudge_and_serve, serve_and_go_on, serve_by_keys,
  sit_down,
}
import ./words

with test_tabs

const banquet_warning = "This device couldn't save your banquet."
const rehearsal_warning = "This device couldn't save your rehearsal."
const banquets_unread = "Your saved banquets couldn't be read, so you're starting afresh."
const rehearsals_unread = "Your saved rehearsals couldn't be read, so you're starting afresh."

// Saves that can't be read, and older ones that can.

test "a ledger that can't be read is treated as empty" {
  tab = resumed(3)
  tab.store(:local, "ledger", "not a ledger")
  tab.reload()
  expect tab.texts(css("h1")) == ["The Runner"]
}

// No page is open yet.
fn with_damaged_ledger() -> BrowserTab {
  tab = open_blank_tab()
  tab.store(:local, "ledger", "garbage")
  tab
}

test "a player is told that her saves can't be read, until she serves a course" {
  expect not open_tab(each("/", "/?banquet=1"), browser: "new").is_visible(banquets_unread)
  tab = with_damaged_ledger()
  for address in ["/", "/?banquet=1", "/?banquet=1&friend=1-2-3-4-5-6-7-8", "/?banquet=1"] {
    tab.visit(address)
    expect tab.is_visible(banquets_unread) and tab.stored(:local, "ledger") == "garbage"
  }

  nudge_and_serve(tab)
  expect not tab.is_visible(banquets_unread) and tab.stored(:local, "ledger.unread") == "garbage"
  for address in ["/?banquet=1", "/"] {
    tab.visit(address)
    expect not tab.is_visible(banquets_unread)
  }
}

// This is a ledger as the page has always written it.
const old_save = `{"sittings":[[1,[{"x":528.5,"y":337},{"x":400,"y":300}]]]}`

test "a saved game either opens as it was, or the player is told" {
  text = each(
    old_save,
    "",
    "[]",
    old_save[..30],
    old_save.replace("400", "900"),
    old_save.replace("[[1,", "[[0,"),
  )
  tab = with_saved("ledger", text, "/")
  expect tab.is_visible(banquets_unread) == (text != old_save)
  tab.visit("/?banquet=1")
  expect tab.is_visible(banquets_unread) == (text != old_save)
  expect tab.texts(css(".masthead b")) == [if text == old_save { "27 points" } else { "0 points" }]
}

test "the notice goes once a course is served, even if that can't be saved" {
  tab = with_damaged_ledger()
  tab.set_storage_full(true)
  tab.visit("/?banquet=1")
  expect tab.is_visible(banquets_unread)
  nudge_and_serve(tab)
  for target in ["Skip to the verdict", "Next course", "A Table Without a Head"] {
    choose(tab, target)
    expect not tab.is_visible(banquets_unread)
  }
}

test "the notice is in view on a phone" {
  tab = with_saved("ledger", "garbage", each("/", "/?banquet=1"))
  tab.resize(390, 700)
  notice = tab.bounding_box(css(".alert", text: banquets_unread))
  expect notice.y >= 0.0 and notice.y + notice.height <= tab.bounding_box(css(".stage")).y
}

test "a tab that still has the games doesn't say that they're gone, and saves them again" {
  tab = resumed(2)
  tab.store(:local, "ledger", "garbage")
  expect not tab.is_visible(banquets_unread)
  nudge_and_serve(tab)
  expect json.decode<Ledger>(tab.stored(:local, "ledger") else "").served(1).size == 3
}

test "three banquets that were saved before there was forgetting open as they were" {
  (older, rest) = json.encode(finished([1, 2, 3], early_slips)).cut_text(`,"forgotten"`)
  tab = open_tab("/")
  tab.store(:local, "ledger", older + "}")
  tab.visit("/?banquet=1")
  expect rest is not none and tab.count(role(:alert)) == 0 and is_over(tab, "3 banquets")
  forget_this(tab)
  expect tab.is_visible("Banquet 1 is forgotten.")
}

test "the Candle's rehearsals are read and written under the name square" {
  first = `{"tasks":[["square",[{"x":300,"y":200.5}`
  tab = with_saved("rehearsals", first + "]]]}", "/?rehearse=candle")
  expect is_laying(tab, "Table 1 of 5")
  steps.serve(tab, layouts_of(:candle, 1)[1].answer)
  expect tab.texts(css(".points")) == ["100 / 100"]
  text = tab.stored(:local, "rehearsals") else ""
  kept = json.decode<Diary>(text)
  expect text.starts_with(first + ",") and kept.tasks.size == 1 and kept.served(:candle).size == 2
}

test "damaged rehearsals are told of until a table is served, and leave the banquets alone" {
  tab = resumed(2)
  tab.store(:local, "rehearsals", "garbage")
  for address in ["/", "/?banquet=1"] {
    tab.visit(address)
    expect tab.count(role(:alert)) == 0
  }

  expect has_points(tab, 27)
  for address in ["/?rehearse=sugar&card=1", "/?rehearse=cake"] {
    tab.visit(address)
    expect tab.texts(role(:alert)) == [rehearsals_unread] and is_laying(tab, "Warm-up")
    expect tab.stored(:local, "rehearsals") == "garbage"
  }

  serve_by_keys(tab)
  choose(tab, "Next table")
  expect tab.count(role(:alert)) == 0 and tab.stored(:local, "rehearsals.unread") == "garbage"
}

test "a damaged ledger is neither mentioned nor touched by a rehearsal" {
  set_time_limit(2m)
  tab = open_tab("/")
  tab.store(:local, "ledger", "garbage")
  tab.visit("/?rehearse=runner")
  for table in 0..6 {
    expect tab.count(role(:alert)) == 0
    serve_by_keys(tab)
    go_on(tab)
  }

  tab.click("Back to the invitation")
  expect tab.texts(role(:alert)) == [banquets_unread]
  expect tab.stored(:local, "ledger") == "garbage"
}

test "a tab that has its rehearsals goes on with them, unless another starts afresh" {
  tab = rehearsing(:cake, [perfect, perfect, [0, 5]])
  tab.store(:local, "rehearsals", "garbage")
  expect is_laying(tab, "Table 2 of 5") and tab.count(role(:alert)) == 0
  serve_by_keys(open_tab("/?rehearse=cake"))
  expect is_laying(tab, "Table 1 of 5")
  serve_by_keys(tab)
  expect points_so_far(tab).size == 1
}

test "points that another tab saves show at once, and ones that can't be read are ignored" {
  tab = open_tab("/?banquet=1")
  _ = open_tab(first_link)
  expect masthead(tab) == "Banquet 1 · 0 points · 480 to beat"
  tab.store(:local, "friend/1", "1-2-3")
  tab.reload()
  expect masthead(tab) == "Banquet 1 · 0 points"
}

// Full storage, in one tab.

test "the game goes on when nothing can be saved" {
  tab = resumed(0)
  tab.set_storage_full(true)
  for course in 0..2 {
    steps.serve(tab, moves[course])
    tab.click("Next course")
  }

  expect has_points(tab, 27)
}

test "with storage full, every later course and the card say so, and nothing has to be dismissed" {
  set_time_limit(2m)
  tab = open_tab("/?banquet=1")
  tab.resize(390, 700)
  tab.set_storage_full(true)
  for course in 0..8 {
    expect tab.texts(role(:alert)) == (if course == 0 { [] } else { [banquet_warning] })
    steps.serve(tab, answers(1)[course])
    expect obscured(tab, 390, 700) is none and not tab.is_visible("Dismiss")
    go_on(tab)
  }

  expect tab.texts(css(".total")) == ["800 / 800"] and tab.texts(role(:alert)) == [banquet_warning]
  expect is_in_view(tab, role(:alert), 390, 700)
}

test "the warning goes once the save succeeds" {
  set_time_limit(2m)
  tab = open_tab("/?banquet=1")
  tab.resize(390, 700)
  tab.set_storage_full(true)
  for course in 0..2 { serve_and_go_on(tab, answers(1)[course]) }
  expect tab.is_visible(banquet_warning) and is_in_view(tab, role(:alert), 390, 700)
  tab.set_storage_full(false)
  serve_and_go_on(tab, answers(1)[2])
  for _ in 0..2 {
    expect is_laying(tab, "Course 4 of 8") and has_points(tab, 300) and tab.count(role(:alert)) == 0
    tab.reload()
  }
}

test "a forgetting that couldn't be saved has its own sentence, and covers nothing" {
  tab = card_of_three(1)
  tab.resize(390, 700)
  tab.set_storage_full(true)
  forget_this(tab)
  expect tab.is_visible("That couldn't be saved, so banquet 1 may be back after a reload.")
  expect tab.count(role(:alert)) == 0 and is_in_view(tab, "Lay today's banquet", 390, 700)
  choose(tab, "Lay today's banquet")
  expect is_laying(tab, "Course 1 of 8") and tab.count(role(:alert)) == 0
}

test "with storage full, the invitation says each time that it couldn't be saved" {
  tab = card_of_three(1)
  before = tab.stored(:local, "ledger")
  tab.set_storage_full(true)
  for number in 1..=2 {
    forget_this(tab)
    expect tab.is_visible("That couldn't be saved, so banquet {number} may be back after a reload.")
    expect not tab.is_visible("Banquet {number} is forgotten.")
    sit_down(tab, number + 1)
  }

  expect is_over(tab, "1 banquet") and tab.stored(:local, "ledger") == before
  tab.reload()
  expect is_over(tab, "3 banquets")
}

test "with storage full, a rehearsal reaches its card, and the next has other tables" {
  set_time_limit(2m)
  tab = open_tab("/")
  if each(false, true) { tab.store(:local, "rehearsals", "garbage") }
  tab.set_storage_full(true)
  tab.visit("/?rehearse=corner")
  finish_rehearsal(tab, :corner, 1, mixed)
  expect tab.texts(css(".earned")) == ["100", "96", "86", "50", "20"]
  expect tab.texts(role(:alert)) == [rehearsal_warning]
  tab.click("Rehearse again")
  expect tab.texts(role(:alert)) == [rehearsal_warning]
  tab.set_storage_full(false)
  steps.serve(tab, layouts_of(:corner, 2)[0].answer)
  expect tab.texts(css(".miss")) == ["0 cm from the fair spot"]

  // Once there's room, all that was played is saved.
  tab.click("Next table")
  expect tab.count(role(:alert)) == 0
  tab.visit("/?rehearse=corner&card=1")
  expect tab.texts(css(".total")) == ["Average 70"]
}

test "with storage full, nothing covers the button that goes on from a rehearsal's verdict" {
  tab = rehearsing(:sugar, [perfect[..5]])
  tab.resize(390, 700)
  tab.set_storage_full(true)
  steps.serve(tab, room.center)
  expect obscured(tab, 390, 700) is none and not tab.is_visible("Dismiss")
  choose(tab, "See your card")
  expect tab.is_visible(rehearsal_warning)
}

test "with storage full, a link's points show while it's in the address, over any older ones" {
  tab = open_tab(each("/", "/?banquet=1&friend=1-2-3-4-5-6-7-8"))
  tab.set_storage_full(true)
  tab.visit(first_link)
  expect masthead(tab) == "Banquet 1 · 0 points · 480 to beat" and tab.count(role(:alert)) == 0
}

// Full storage, while another tab saves.

test "a tab that couldn't save a course saves it later, along with what another tab served" {
  set_time_limit(2m)
  (first, second) = (open_tab("/?banquet=9"), open_tab("/?banquet=4"))
  first.set_storage_full(true)
  serve_and_go_on(first, answers(9)[0])
  first.set_storage_full(false)
  serve_and_go_on(second, answers(4)[0])
  for course in 1..8 { serve_and_go_on(first, answers(9)[course]) }
  for tab in [first, second] { tab.reload() }
  expect first.texts(css(".total")) == ["800 / 800"]
  expect is_laying(second, "Course 2 of 8") and has_points(second, 100)
}

test "a tab that couldn't forget a banquet does so later, and keeps what another tab forgot" {
  set_time_limit(2m)
  (first, second, third) = (card_of_three(1), open_tab("/?banquet=2"), open_tab("/?banquet=3"))
  first.set_storage_full(true)
  forget_this(first)
  first.set_storage_full(false)
  forget_this(second)
  sit_down(first, 9)
  serve_and_go_on(first, answers(9)[0])
  expect is_over(third, "1 banquet")
  first.reload()
  expect is_laying(first, "Course 2 of 8")
  for number in 1..=2 {
    second.visit("/?banquet={number}")
    expect second.texts(css("h1")) == ["You've forgotten banquet {number}"]
  }
}

test "if two tabs served the same course, the placement that's saved stands" {
  set_time_limit(2m)
  (first, second) = (open_tab("/?banquet=1"), open_tab("/?banquet=1"))
  first.set_storage_full(true)
  steps.serve(first, moves[0])
  expect has_points(first, 13)
  first.set_storage_full(false)
  steps.serve(second, answers(1)[0])
  choose(first, "Next course")
  steps.serve(first, moves[1])
  expect has_points(first, 114)
  for tab in [first, second] {
    tab.reload()
    expect is_laying(tab, "Course 3 of 8") and has_points(tab, 114)
  }
}

test "a verdict that couldn't be saved gives way to another tab's at once" {
  (first, second) = (open_tab("/?banquet=1"), open_tab("/?banquet=1"))
  first.set_storage_full(true)
  steps.serve(first, Point { x: 528.5, y: 337.0 })
  expect first.texts(css(".points, figcaption")) == ["13 / 100", "Baroness Owl"]
  expect first.texts(role(:alert)) == [banquet_warning]
  first.set_storage_full(false)
  steps.serve(second, answers(1)[0])
  expect first.texts(css(".points, figcaption")) == ["100 / 100", "All the delegates"]
  expect first.count(role(:alert)) == 0
}

test "so does a warm-up's" {
  (first, second) = (open_tab("/?rehearse=cake"), open_tab("/?rehearse=cake"))
  layout = layouts_of(:cake, 1)[0]
  first.set_storage_full(true)
  steps.serve(first, layout.middle)
  expect first.texts(css(".sight")) == ["Taken for the middle"]
  expect first.texts(role(:alert)) == [rehearsal_warning]
  first.set_storage_full(false)
  steps.serve(second, layout.answer)
  expect first.texts(css(".sight, figcaption")) == ["Seen truly", "All the delegates"]
  expect first.count(role(:alert)) == 0
}

test "a tab that couldn't save a rehearsal saves it later, along with another tab's" {
  set_time_limit(2m)
  (first, second) = (open_tab("/?rehearse=cake"), open_tab("/?rehearse=teapot"))
  first.set_storage_full(true)
  serve_and_go_on(first, layouts_of(:cake, 1)[0].answer)
  expect first.is_visible(rehearsal_warning)
  first.set_storage_full(false)
  serve_and_go_on(second, layouts_of(:teapot, 1)[0].answer)
  serve_and_go_on(first, layouts_of(:cake, 1)[1].answer)
  expect is_laying(first, "Table 2 of 5") and not first.is_visible(rehearsal_warning)
  for tab in [first, second] { tab.reload() }
  expect is_laying(first, "Table 2 of 5") and is_laying(second, "Table 1 of 5")
}

test "a failed save is made good even if the tab missed the news, or storage was emptied or damaged" {
  news = each(some(json.encode(finished([2], early_slips))), some("garbage"), none)
  tab = resumed(1)
  tab.set_storage_full(true)
  serve_by_keys(tab)
  go_on(tab)
  tab.set_storage_full(false)
  tab.store(:local, "ledger", news, is_heard: each(true, false))
  serve_by_keys(tab)
  go_on(tab)
  kept = json.decode<Ledger>(tab.stored(:local, "ledger") else "")
  expect kept.served(1).size == 3 and kept.places(1)[0] == moves[0]
  expect kept.is_finished(2) == (news is some(text) and text != "garbage")
  expect (tab.stored(:local, "ledger.unread") == "garbage") == (news == "garbage")
}

// Random play in two tabs, against a list of deeds that shares no code with the saving.

// Banquet 1 begins with one course to go, so that it's soon finished and forgotten.
table Game    | banquet: Number? | task: Kind? {
  old_banquet | 1                | none
  new_banquet | 2                | none
  cake        | none             | :cake
  sugar       | none             | :sugar
}

// Banquets are saved together, and so are rehearsals.
fn Game.is_saved_with(self, other: Game) -> Bool { (@task is none) == (other.task is none) }

// Something that a player did. At a banquet, the ninth thing is to forget it.
data Deed { game: Game, index: Int, place: Point }

fn deeds_at(deeds: [Deed], game: Game) -> List<Deed> { deeds.filter(deed => deed.game == game) }

// The earlier deeds stand.
fn together(earlier: [Deed], later: [Deed]) -> List<Deed> {
  earlier + later.filter(deed => deed.index >= deeds_at(earlier, deed.game).size)
}

fn stored_places(tab: BrowserTab, game: Game) -> List<Point> {
  if game.task is some(kind) {
    text = tab.stored(:local, "rehearsals") else return []
    return json.decode<Diary>(text).served(kind).map(placement => placement.point())
  }

  number = game.banquet else panic("it's one or the other")
  kept = json.decode<Ledger>(tab.stored(:local, "ledger") else "")
  if kept.is_forgotten(number) { kept.places(number) + [Point {}] } else { kept.places(number) }
}

// What a game's screens should warn of, in a tab that has done these things without saving them.
fn warnings(game: Game, kept: [Deed], unsaved: [Deed]) -> List<Text> {
  lost = together(kept, unsaved)[kept.size..].filter(deed => deed.game.is_saved_with(game))
  if game.task is not none {
    return if lost.is_empty() { [] } else { [rehearsal_warning] }
  }

  if lost.any(deed => deed.index < 8) { [banquet_warning] } else { [] }
}

// Goes from the invitation to a game without reloading, and does what comes next there.
fn take_turn(tab: BrowserTab, game: Game, index: Int, key: Str, alerts: [Text]) -> Deed? {
  if game.task is some(kind) {
    choose(tab, words.rehearse(kind))
    expect is_laying(tab, if index % 6 == 0 { "Warm-up" } else { "Table {index % 6} of 5" })
  } else if game.banquet is some(number) {
    sit_down(tab, number)
    if index == 9 {
      expect tab.texts(css("h1")) == ["You've forgotten banquet {number}"]
      choose(tab, "Back to the invitation")
      return none
    }

    if index == 8 {
      expect tab.texts(role(:alert)) == alerts
      forget_this(tab)
      return Deed { game, index, place: Point {} }
    }

    expect is_laying(tab, "Course {index + 1} of 8")
  }

  expect tab.texts(role(:alert)) == alerts
  tab.press(key)
  place = position(tab, ".piece")
  tab.press("enter")
  Deed { game, index, place }
}

test "whichever saves fail, nothing that's saved is lost, and a tab says just when something isn't" {
  set_time_limit(2m)
  var rng = random.new(each(0..20))
  tabs = [resumed(7, address: "/"), open_tab("/")]
  for tab in tabs { tab.set_frame_rate(1) }
  var kept = List.filled_by(7, i => Deed { game: :old_banquet, index: i, place: moves[i] })
  var unsaved = List.filled(2, List<Deed>())
  for _ in 0..16 {
    (who, game, is_full) = (rng.below(2), Game.all[rng.below(Game.all.size)], rng.below(2) == 0)
    tab = tabs[who]
    if rng.below(8) == 0 {
      tab.reload()
      unsaved[who] = []
    }

    tab.set_storage_full(is_full)
    index = deeds_at(together(kept, unsaved[who]), game).size
    alerts = warnings(game, kept, unsaved[who])
    deed = take_turn(tab, game, index, ["left", "right"][who], alerts) else continue
    unsaved[who].push(deed)
    if not is_full {
      kept = together(kept, unsaved[who].filter(it => it.game.is_saved_with(game)))
      unsaved[who].retain(it => not it.game.is_saved_with(game))
    }

    // She's told at once, since she may never come to another course.
    if game.banquet is some(number) and index == 8 {
      expect tab.has_text(role(:status), "couldn't be saved, so banquet {number}") == is_full
      expect tab.count(role(:alert)) == 0
    } else {
      expect tab.texts(role(:alert)) == warnings(game, kept, unsaved[who])
      choose(tab, "A Table Without a Head")
    }

    for checked in Game.all {
      (found, wanted) = (stored_places(tab, checked), deeds_at(kept, checked))
      expect found.size == wanted.size
      for i, place in found { expect place.distance(wanted[i].place) < 0.1 }
    }
  }
}
