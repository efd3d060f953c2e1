// What this browser keeps: the ledger, the points of the friends who sent a challenge, and the
// diary of rehearsals.
import json { Json }
import storage
import ./geometry/point { Point }
import ./rules/banquet { Number }
import ./rules/challenge
import ./rules/diary { Diary, Ordinal }
import ./rules/figure { Kind }
import ./rules/ledger { Ledger }
import ./rules/placement { Placement }
import ./rules/score { Points }

const ledger_key = "ledger"
const diary_key = "rehearsals"

// These two never save, so they always have what's in storage. They aren't inside `working_copy`,
// since Stet only guards a key against being renamed if the slot is given it as a constant.
live stored_ledger = storage.slot(ledger_key, Ledger())
live stored_diary = storage.slot(diary_key, Diary())

live own_ledger = working_copy(ledger_key, Ledger(), @stored_ledger, Ledger.joined)
live own_diary = working_copy(diary_key, Diary(), @stored_diary, Diary.joined)

// What this tab plays from and saves. Once a slot's save has failed, it keeps its own value, and no
// longer follows the other tabs. So until a save succeeds, that value is joined to the stored one.
helper working_copy<T: Json + Copy + Owned>(
  key: Str,
  empty: T,
  stored: storage.slot<T>,
  join: fn(T, T) -> T,
) {
  // The screens tell of a failed save, since on a phone the usual notice would cover their button.
  live slot = storage.slot(key, empty, shows_notice: false)

  pub live has_failed = @slot.has_failed
  pub live value = if @has_failed { join(stored.value, @slot.value) } else { @slot.value }

  // A tab that has placements goes on with them, even if what's in storage can't be read.
  pub live is_afresh = @slot.is_unreadable and @slot.found is none

  pub fn change(make_change: pure fn(edit T)) {
    // The slot catches up first. `set` still refuses to erase what a newer release has saved.
    if @has_failed {
      stored.read_again()
      @slot.set(@value)
    }

    @slot.change(make_change)
  }
}

pub live ledger = @own_ledger.value
pub live diary = @own_diary.value

pub live is_ledger_afresh = @own_ledger.is_afresh
pub live is_diary_afresh = @own_diary.is_afresh

pub live is_course_unsaved = @own_ledger.has_failed and @ledger.is_ahead_of(@stored_ledger.value)
pub live is_table_unsaved = @own_diary.has_failed and @diary != @stored_diary.value

pub fn is_forgetting_unsaved(number: Number) -> Bool {
  @own_ledger.has_failed and not @stored_ledger.value.is_forgotten(number)
}

pub fn serve(number: Number, course: Int, piece: Point) {
  @own_ledger.change(it => it.serve(number, course, Placement { x: piece.x, y: piece.y }))
}

pub fn forget(number: Number) { @own_ledger.change(it => it.forget(number)) }

pub fn rehearse(kind: Kind, number: Ordinal, table: Int, piece: Point) {
  @own_diary.change(it => it.serve(kind, number, table, Placement { x: piece.x, y: piece.y }))
}

// Each banquet has its own key, so two tabs that open challenges at once can't lose either.
fn friend_key(number: Number) -> Text { "friend/{number}" }

// If storage is full, the points are left to the link.
pub fn remember_friend(number: Number, points: [Points]) {
  // A challenge can't write over the ledger, or over one that has been set aside.
  claim before Storage.set(_, key, _) { not key.starts_with("ledger") }

  _ = Storage.set(:local, friend_key(number), challenge.write(points))
}

// The number is read once, so the view that has this needs it as a key.
pub helper friend(number: Number) {
  live kept = storage.slot<List<Points>>(
    friend_key(number),
    [],
    from_text: challenge.read,
    to_text: challenge.write,
  )

  pub live points = @kept.found
}
