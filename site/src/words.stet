// What the page says about each kind of task.
import ./rules/figure { Kind }
import ./rules/score { Sight }

pub data Words {
  title: Str,
  // The geometric relation that the task asks the player to see.
  relation: Str,
  instruction: Str,
  // What the button that commits a placement says.
  serve: Str,
  // What's measured for each guest.
  measure: Str,
  // These two finish the sentences "The fair spot is …" and "The simple middle is …".
  answer: Str,
  middle: Str,
}

pub fn about(kind: Kind) -> Words {
  match kind {
    :teapot => Words {
      title: "The Teapot",
      relation: "Equally far from three points",
      instruction: "Put the teapot equally far from the three chairs. Each is measured from its brass stud.",
      serve: "Pour the tea",
      measure: "Reach to the teapot",
      answer: "the circumcenter of the chairs",
      middle: "the average of the three chairs",
    }
    :sugar => Words {
      title: "The Sugar",
      relation: "Equally far from two points",
      instruction: "Slide the sugar along its rail until it is equally far from the brass studs at both chairs.",
      serve: "Offer the sugar",
      measure: "Reach to the sugar",
      answer: "on the chairs' perpendicular bisector",
      middle: "the nearest the rail comes to halfway between them",
    }
    :cloth => Words {
      title: "The Cloth",
      relation: "The largest circle",
      instruction: "Fit the largest round cloth. It unfolds from where you leave it, and stops at the first edge it meets.",
      serve: "Unfold the cloth",
      measure: "Bare wood at each edge",
      answer: "the table's incenter",
      middle: "the point where the table would balance",
    }
    :cake => Words {
      title: "The Cake",
      relation: "Three equal angles",
      instruction: "The cake is cut toward the three flags. Put it where all three slices come out the same.",
      serve: "Cut the cake",
      measure: "Each guest's slice",
      answer: "the Fermat point of the flags",
      middle: "the average of the three flags",
    }
    :corner => Words {
      title: "The Corner",
      relation: "Half an angle",
      instruction: "Two guests claim one corner. Swing the ribbon until it cuts the corner into equal angles.",
      serve: "Pin the ribbon",
      measure: "Share of the corner",
      answer: "on the angle's bisector",
      middle: "halfway along the far edge",
    }
    :candle => Words {
      title: "The Candle",
      relation: "A right angle",
      instruction: "Run the ribbon from the candle so that it meets the gilded edge squarely, leaning toward neither guest.",
      serve: "Pin the ribbon",
      measure: "Angle on each side",
      answer: "the foot of the perpendicular",
      middle: "halfway along the gilded edge",
    }
    :runner => Words {
      title: "The Runner",
      relation: "Parallel lines",
      instruction: "Swing the runner until its white hem is exactly parallel to the edge where the guests sit.",
      serve: "Lay the runner",
      measure: "Room before the runner",
      answer: "on the parallel through the pin",
      middle: "halfway along the far side",
    }
    :border => Words {
      title: "The Border",
      relation: "Equal areas",
      instruction: "The table is to be partitioned. Swing the ribbon until each guest has exactly half of its area.",
      serve: "Sign the treaty",
      measure: "Share of the table",
      answer: "the end of the line that halves the area",
      middle: "halfway along the far edge",
    }
  }
}

// A task's title without its "The", as in "Cake".
pub fn noun(kind: Kind) -> Text { about(kind).title.replace("The ", "") }

pub fn rehearse(kind: Kind) -> Text { "Rehearse the {noun(kind)}" }

// What the most slighted guest says. `gap` is how much better off `rival` is.
pub fn grievance(kind: Kind, gap: Str, rival: Str) -> Text {
  match kind {
    :teapot =>
      "I must reach {gap} further for my tea than {rival}. My government will hear of this."
    :sugar => "The sugar is {gap} closer to {rival}. We shall take our tea bitter, and remember."
    :cloth => "The cloth runs right up to {rival}, and I am left {gap} of bare wood."
    :cake => "My slice is {gap} thinner than the one for {rival}. Empires have fallen for less."
    :corner => "{rival} has {gap} more of that corner than I do. It has been ours for centuries."
    :candle => "That ribbon leans on me. {rival} has {gap} more in which to breathe."
    :runner => "I have {gap} less room than {rival}. Where am I to put my medals?"
    :border => "{rival} gets more than I do, by {gap} of the table. I call that annexation."
  }
}

pub table sight_label(sight: Sight) -> Str {
  :keen     => "Seen truly"
  :close    => "Close"
  :middling => "Taken for the middle"
  :astray   => "Astray"
}

// The post that a banquet's total, out of 800, has earned.
pub table rank(total: Int) -> Str {
  720..=800 => "Grand Master of Ceremonies"
  600..=719 => "Chief of Protocol"
  450..=599 => "Trusted Steward"
  300..=449 => "Nervous Footman"
  else      => "Cause of the War"
}
