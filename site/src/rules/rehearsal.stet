// A warm-up and five tables of one task, and how it compares with the rehearsals before it.
import ./diary { Diary, Ordinal, table_count }
import ./drill { Drill }
import ./figure { Kind }
import ./habits
import ./placement { Placement }
import ./verdict { Verdict }

// The warm-up is table 0, so each table that counts has the number that the player knows it by.
pub const first_counted = 1
pub const tables_counted = table_count - first_counted

const history_size = 10

// `drills` has the tables of the earlier rehearsals, and then this one's.
pub type Rehearsal { pub readonly kind: Kind, pub readonly number: Ordinal, drills: List<Drill> }
  claim @drills.size == @number * table_count
  claim every table in @drills { table.puzzle.kind == @kind }

pub fn Rehearsal.new(kind: Kind, number: Ordinal) -> Rehearsal {
  claim result.kind == kind and result.number == number

  Rehearsal { kind, number, drills: drill.series(kind, number * table_count) }
}

pub fn Rehearsal.tables(self) -> List<Drill> {
  claim result.size == 6
  claim every i, table in result { identical(table, @drills[6 * (@number - 1) + i]) }

  @drills[@drills.size - table_count..]
}

// Judges the tables that have been served, beginning with the warm-up.
pub fn Rehearsal.verdicts(self, kept: Diary) -> List<Verdict> {
  @judge(@number, kept.served(@kind))
}

fn Rehearsal.judge(self, number: Ordinal, served: [Placement]) -> List<Verdict> {
  require number <= @number

  spec start = 6 * (number - 1)
  claim result.size == (served.size - start).clamp(0, 6)
  claim every i, judged in result {
    identical(judged, verdict.judge(@drills[start + i].puzzle, served[start + i].point()))
  }

  first = (number - 1) * table_count
  List.filled_by((served.size - first).clamp(0, table_count), i => {
    verdict.judge(@drills[first + i].puzzle, served[first + i].point())
  })
}

pub fn is_warm_up(table: Int) -> Bool { table == 0 }

// The verdicts that earn points.
pub fn counted(verdicts: [Verdict]) -> List<Verdict> {
  claim result.size == range_list(0, verdicts.size).count(table => not is_warm_up(table))
  claim every i, judged in result { identical(judged, verdicts[i + 1]) and not is_warm_up(i + 1) }

  verdicts[min(first_counted, verdicts.size)..]
}

// The average of each finished rehearsal up to this one, oldest first.
pub fn Rehearsal.averages(self, kept: Diary) -> List<Int> {
  served = kept.served(@kind)
  List.filled_by(min(@number, served.size / table_count), i => {
    summary = habits.habit(@kind, counted(@judge(i + 1, served))) else panic("five were served")
    summary.average_points
  })
}

// The averages that a card lists.
pub fn history(averages: [Int]) -> List<Int> {
  claim result.size == min(averages.size, 10)
  claim every i, average in result { average == averages[averages.size - result.size + i] }

  averages[max(averages.size - history_size, 0)..]
}

// Whether the last average beats all the others, even those that are too old to be listed.
pub fn is_new_best(averages: [Int]) -> Bool {
  spec last = averages.size - 1
  claim result == (last >= 1 and every i in 0..last { averages[i] < averages[last] })

  if averages.size < 2 { return false }
  latest = averages[averages.size - 1]
  averages[..averages.size - 1].all(earlier => earlier < latest)
}
