// The delegates, and who sits where.
import ./rules/complaint { Complaint }

// `color` marks all that's theirs on the table, and `coat` is a darker shade for paper and cloth.
pub table Delegate | title: Str       | color: Literal | coat: Literal | outcry: Str {
  fox              | "Ambassador Fox" | "#ffb27a"      | "#b4531a"     | "Outrageous!"
  owl              | "Baroness Owl"   | "#d2b8ff"      | "#6d4aa8"     | "How dare you!"
  walrus           | "Admiral Walrus" | "#93cfff"      | "#25619c"     | "Mutiny!"
  hare             | "Consul Hare"    | "#ffadc9"      | "#ad3a66"     | "I protest!"
  badger           | "Marshal Badger" | "#bfe58f"      | "#4f7327"     | "This means war!"
  cat              | "Countess Cat"   | "#86e6db"      | "#1c7771"     | "Intolerable!"
}

pub type Mood = watchful | content | smug | furious

// The guests at one course, in the order of its seats. They take turns, so that all get to
// complain.
pub fn guests(banquet: Int, course: Int, count: Size) -> List<Delegate> {
  claim result.size == count

  // Nobody has two seats, so a complaint never names its own speaker.
  claim if count <= Delegate.all.size {
    every seat in 0..count {
      every earlier in 0..seat { result[earlier] != result[seat] }
    }
  }

  List.filled_by(count, seat => Delegate.all[(banquet + 5 * course + seat) % Delegate.all.size])
}

pub fn moods(complaint: Complaint?, count: Size) -> List<Mood> {
  claim result.size == count

  // The guest who complains is the only one who looks furious.
  claim every seat, mood in result { (mood == :furious) == (complaint?.slighted == seat) }
  claim every mood in result { (mood == :content) == (complaint is none) }

  objection = complaint else return List.filled(count, Mood.content)
  List.filled_by(count, seat => {
    if seat == objection.slighted {
      Mood.furious
    } else if seat == objection.favored {
      :smug
    } else {
      :watchful
    }
  })
}
