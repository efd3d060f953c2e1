// What this browser keeps: the ledger, the points of the friends who sent a challenge, and the
// diary of rehearsals.
import storage
import ./geometry/point { Point }
import ./rules/banquet { Number }
import ./rules/challenge
import ./rules/diary { Diary, Ordinal }
import ./rules/figure { Kind }
import ./rules/ledger { Ledger }
import ./rules/placement { Placement }
import ./rules/score { Points }

// The screens tell of a failed save, since on a phone the usual notice would cover their button.
live slot = storage.slot("ledger", Ledger(), shows_notice: false)

// Once a slot's save has failed, it keeps its own value, and won't change another tab's. This one
// never saves, so it always has what's in storage.
live stored = storage.slot("ledger", Ledger())

pub live book = if @slot.has_failed { @stored.value.joined(@slot.value) } else { @slot.value }
pub live is_course_unsaved = @slot.has_failed and @book.is_ahead_of(@stored.value)

pub fn is_forgetting_unsaved(number: Number) -> Bool {
  @slot.has_failed and not @stored.value.is_forgotten(number)
}

// A tab that has placements goes on with them, even if what's in storage can't be read.
pub live is_starting_afresh = @slot.is_unreadable and @slot.found is none

// This comes before each change. `set` still refuses to erase what a newer release has saved.
fn catch_up_book() {
  if not @slot.has_failed { return }
  @stored.read_again()
  @slot.set(@book)
}

pub fn serve(number: Number, course: Int, piece: Point) {
  catch_up_book()
  @slot.change(it => it.serve(number, course, Placement { x: piece.x, y: piece.y }))
}

pub fn forget(number: Number) {
  catch_up_book()
  @slot.change(it => it.forget(number))
}

live diary_slot = storage.slot("rehearsals", Diary(), shows_notice: false)
live stored_diary = storage.slot("rehearsals", Diary())

pub live rehearsals = if @diary_slot.has_failed {
  @stored_diary.value.joined(@diary_slot.value)
} else {
  @diary_slot.value
}

pub live is_rehearsing_afresh = @diary_slot.is_unreadable and @diary_slot.found is none
pub live is_rehearsal_unsaved = @diary_slot.has_failed and @rehearsals != @stored_diary.value

fn catch_up_diary() {
  if not @diary_slot.has_failed { return }
  @stored_diary.read_again()
  @diary_slot.set(@rehearsals)
}

pub fn rehearse(kind: Kind, number: Ordinal, table: Int, piece: Point) {
  catch_up_diary()
  @diary_slot.change(it => it.serve(kind, number, table, Placement { x: piece.x, y: piece.y }))
}

// Each banquet has its own key, so two tabs that open challenges at once can't lose either.
fn friend_key(number: Number) -> Text { "friend/{number}" }

// If storage is full, the points are left to the link.
pub fn remember_friend(number: Number, points: [Points]) {
  // A challenge can't touch a placement, or a ledger that has been set aside.
  claim before Storage.set(_, key, _) { not key.starts_with("ledger") }

  _ = Storage.set(:local, friend_key(number), challenge.write(points))
}

// The number is read once, so the view that has this needs it as a key.
pub helper friend(number: Number) {
  live kept = storage.slot<List<Points>>(
    friend_key(number),
    [],
    from_text: challenge.read,
    to_text: challenge.write,
  )

  pub live points = @kept.found
}
