// What the page says about each kind of task.
import ./rules/figure { Kind }

pub data Words {
  title: Str,
  // The geometric relation that the task asks the player to see.
  relation: Str,
  instruction: Str,
  // What the button that commits a placement says.
  serve: Str,
}

pub fn about(kind: Kind) -> Words {
  match kind {
    :teapot => Words {
      title: "The Teapot",
      relation: "Equally far from three points",
      instruction: "Put the teapot equally far from the three chairs. Each is measured from its brass stud.",
      serve: "Pour the tea",
    }
    :sugar => Words {
      title: "The Sugar",
      relation: "Equally far from two points",
      instruction: "Slide the sugar along its rail until it is equally far from the brass studs at both chairs.",
      serve: "Offer the sugar",
    }
    :cloth => Words {
      title: "The Cloth",
      relation: "The largest circle",
      instruction: "Fit the largest round cloth. It unfolds from where you leave it, and stops at the first edge it meets.",
      serve: "Unfold the cloth",
    }
    :cake => Words {
      title: "The Cake",
      relation: "Three equal angles",
      instruction: "The cake is cut toward the three flags. Put it where all three slices come out the same.",
      serve: "Cut the cake",
    }
    :corner => Words {
      title: "The Corner",
      relation: "Half an angle",
      instruction: "Two guests claim one corner. Swing the ribbon until it cuts the corner into equal angles.",
      serve: "Pin the ribbon",
    }
    :square => Words {
      title: "The Candle",
      relation: "A right angle",
      instruction: "Run the ribbon from the candle so that it meets the gilded edge squarely, leaning toward neither guest.",
      serve: "Pin the ribbon",
    }
    :runner => Words {
      title: "The Runner",
      relation: "Parallel lines",
      instruction: "Swing the runner until its white hem is exactly parallel to the edge where the guests sit.",
      serve: "Lay the runner",
    }
    :border => Words {
      title: "The Border",
      relation: "Equal areas",
      instruction: "The table is to be partitioned. Swing the ribbon until each guest has exactly half of its area.",
      serve: "Sign the treaty",
    }
  }
}
