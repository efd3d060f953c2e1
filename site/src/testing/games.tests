// Saved games for a page test to start from.
import json
import test_tabs { BrowserTab, open_blank_tab }
import ../geometry/point { Point }
import ../rules/banquet { Banquet, Number }
import ../rules/diary { Diary }
import ../rules/figure { Kind }
import ../rules/layout { Layout }
import ../rules/ledger { Ledger }
import ../rules/placement { Placement }
import ../rules/rehearsal { Rehearsal }

// Opens an address in a browser that has this text saved.
pub fn with_saved(key: Str, text: Str, address: Str) -> BrowserTab {
  tab = open_blank_tab()
  tab.store(:local, key, text)
  tab.visit(address)
  tab
}

pub fn opened(book: Ledger, address: Str) -> BrowserTab {
  with_saved("ledger", json.encode(book), address)
}

// Serves a banquet's first courses, with the pieces at these places.
pub fn play(edit book: Ledger, number: Number, places: [Point]) {
  for course, place in places {
    book.serve(number, course, Placement { x: place.x, y: place.y })
  }
}

pub fn answers(number: Number) -> List<Point> {
  Banquet(number).courses.map(course => course.layout.answer)
}

// Each place is this fraction of the way from its answer to its simple middle.
pub fn pulled(number: Number, pull: F64) -> List<Point> {
  Banquet(number).courses.map(course => course.layout.answer.toward(course.layout.middle, pull))
}

// Opens a banquet after its first courses have been served at these places.
pub fn after(number: Number, places: [Point], address: Str? = none) -> BrowserTab {
  var book = Ledger()
  play(edit book, number, places)
  opened(book, address else "/?banquet={number}")
}

// Opens a banquet at its course of this kind.
pub fn at_course(number: Number, kind: Kind) -> BrowserTab {
  course =
    Banquet(number).courses.find_where(course => course.kind == kind) else panic("it has one")
  after(number, answers(number)[..course])
}

// A way to play banquet 1. What the page should say about each was worked out separately, from the
// tables' corners.
pub const moves: List<Point> = [
  Point { x: 528.5, y: 337.0 },  // The runner goes to the simple middle.
  Point { x: 400.0, y: 300.0 },  // The teapot goes most of the way there.
  Point { x: 540.0, y: 345.0 },  // The cloth is nearly right.
  Point { x: 359.6, y: 290.8 },  // The corner is close.
  Point { x: 334.0, y: 271.3 },  // The sugar is far out, away from the middle.
  Point { x: 410.0, y: 280.0 },  // The cake is nearly right.
  Point { x: 576.5, y: 465.5 },  // The candle's ribbon goes to the simple middle.
  Point { x: 618.7, y: 423.6 },  // The border is nearly right.
]

// Opens banquet 1 with this many of those moves already saved.
pub fn resumed(served: Int, address: Str? = none) -> BrowserTab {
  after(1, moves[..served], address)
}

// A piece that wasn't put on its answer.
pub data Slip { kind: Kind, place: Point, banquet: Number }

pub fn slip(kind: Kind, x: F64, y: F64, banquet: Number = 1) -> Slip {
  Slip { kind, place: Point { x, y }, banquet }
}

// A banquet's answers, apart from the pieces that slipped.
pub fn with_slips(number: Number, slips: [Slip]) -> List<Point> {
  Banquet(number).courses.map(course => {
    slipped = slips.first_where(it => it.banquet == number and it.kind == course.kind)
    slipped?.place else course.layout.answer
  })
}

pub fn finished(numbers: [Number], slips: [Slip] = []) -> Ledger {
  var book = Ledger()
  for number in numbers { play(edit book, number, with_slips(number, slips)) }
  book
}

// Opens banquet 1's card.
pub fn card_with(slips: [Slip]) -> BrowserTab { after(1, with_slips(1, slips)) }

// These leave banquet 1 with 615 points, and banquet 2 with 739.
pub const early_slips: List<Slip> = [
  slip(:teapot, 486.0, 242.0),
  slip(:runner, 528.5, 337.0),
  slip(:teapot, 426.9, 405.4, banquet: 2),
]

// Opens a card, after banquets 1, 2 and 3 have been finished with those slips.
pub fn card_of_three(number: Number) -> BrowserTab {
  opened(finished([1, 2, 3], early_slips), "/?banquet={number}")
}

// A challenge to banquet 1, from a friend who scored 480.
pub const first_link = "/?banquet=1&friend=88-45-100-7-63-92-14-71"

// The misses of a flawless rehearsal.
pub const perfect: List<Int> = [0, 0, 0, 0, 0, 0]

// After the warm-up, these misses earn 100, 96, 86, 50 and 20 points.
pub const mixed: List<Int> = [40, 0, 5, 10, 25, 50]

pub fn layouts_of(kind: Kind, number: Int) -> List<Layout> {
  Rehearsal(kind, number).tables().map(table => table.puzzle.layout)
}

// Each list has one rehearsal's misses, beginning with its warm-up's. The last may be unfinished.
fn diary_text(kind: Kind, played: [List<Int>]) -> Text {
  var kept = Diary()
  for misses in played { rehearsal.play(edit kept, kind, misses) }
  json.encode(kept)
}

// Opens whichever table of this task comes after those.
pub fn rehearsing(kind: Kind, played: [List<Int>]) -> BrowserTab {
  with_saved("rehearsals", diary_text(kind, played), "/?rehearse={kind.name}")
}

// Opens the card of the last of those.
pub fn rehearsal_card(kind: Kind, played: [List<Int>]) -> BrowserTab {
  with_saved("rehearsals", diary_text(kind, played), "/?rehearse={kind.name}&card={played.size}")
}
