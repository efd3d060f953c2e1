// What this browser keeps: the ledger, the points of the friends who sent a challenge, and the
// diary of rehearsals.
import storage
import ./geometry/point { Point }
import ./rules/banquet { Number }
import ./rules/challenge
import ./rules/diary { Diary, Ordinal }
import ./rules/figure { Kind }
import ./rules/ledger { Ledger, Placement }
import ./rules/score { Points }

live slot = storage.slot("ledger", Ledger())
pub live book = @slot.value
pub live is_book_unsaved = @slot.has_failed

// A tab that has placements goes on with them, even if what's in storage can't be read.
pub live is_starting_afresh = @slot.is_unreadable and @slot.found is none

pub fn serve(number: Number, course: Int, piece: Point) {
  @slot.change(it => it.serve(number, course, Placement { x: piece.x, y: piece.y }))
}

pub fn forget(number: Number) { @slot.change(it => it.forget(number)) }

// On a phone, the usual notice of a failed save would cover the button that goes on.
live diary_slot = storage.slot("rehearsals", Diary(), shows_notice: false)
pub live rehearsals = @diary_slot.value
pub live is_rehearsing_afresh = @diary_slot.is_unreadable and @diary_slot.found is none
pub live is_rehearsal_unsaved = @diary_slot.has_failed

pub fn rehearse(kind: Kind, number: Ordinal, table: Int, piece: Point) {
  @diary_slot.change(it => it.serve(kind, number, table, Placement { x: piece.x, y: piece.y }))
}

// Each banquet has its own key, so two tabs that open challenges at once can't lose either.
fn friend_key(number: Number) -> Text { "friend/{number}" }

// If storage is full, the points are left to the link.
pub fn remember_friend(number: Number, points: [Points]) {
  // A challenge can't touch a placement, or a ledger that has been set aside.
  claim before Storage.set(_, key, _) { not key.starts_with("ledger") }

  _ = Storage.set(:local, friend_key(number), challenge.write(points))
}

// The number is read once, so the view that has this needs it as a key.
pub helper friend(number: Number) {
  live kept = storage.slot<List<Points>>(
    friend_key(number),
    [],
    from_text: challenge.read,
    to_text: challenge.write,
  )

  pub live points = @kept.found
}
