# A Table Without a Head

A game of geometry by eye. Touchy diplomats sit at an oddly shaped table, and you place a dish or an
edge where it looks fair. Compass and straightedge then find the true position, and the guest you
slighted most objects. After eight courses, a card shows which relations you see well and which you
confuse with the simple middle.

    stet run --watch    # serves it at http://127.0.0.1:8080
    stet test           # needs Node 22.15 or later, and Chromium
    stet release        # writes the site to site/dist, which works in any folder

It's written in Stet, whose pages are experimental. It has been tried only in Chromium.

## Playing

Drag the piece, or move it with the arrow keys (finely with Shift), and then serve it by the button
or by Enter. After the verdict, **Put it right** shows the table as it should have been.

| Course | Find | The simple middle that tempts you |
|-|-|-|
| The Teapot | the point equally far from three chairs | the average of the chairs |
| The Sugar | the point on a rail equally far from two chairs | the rail's closest point to halfway between them |
| The Cloth | the center of the largest circle in a triangle | the triangle's balance point |
| The Cake | the point that sees three flags 120° apart | the average of the flags |
| The Corner | the line that halves an angle | halfway along the far edge |
| The Candle | the line that meets an edge squarely | halfway along that edge |
| The Runner | the line parallel to the guests' edge | halfway along the far side |
| The Border | the line that halves the table's area | halfway along the far edge |

- A round is a *banquet*, numbered from 1 to 9999. The number decides all eight tables and their
  order, and each date has its own. **Challenge a friend** copies a link with the number and your
  points. There's no server, so those points are taken on trust.
- A course earns up to 100 points, by the distance from the fair spot: 86 at 10 cm, 50 at 25 cm and
  20 at 50 cm. The room is 8 m wide.
- Within 12 cm, you saw it truly. You took it for the middle if your piece is nearer to the middle
  than to the answer, and no further from the middle than half the distance between the two.
- Lengths are read to 1 cm, angles to 0.1° and areas to 0.1%. Any difference that shows is an
  insult. If two guests are exactly as badly off, the first in the list speaks.
- A course is served once. Placements are saved in the browser, so a reload goes on to the next
  course, and a finished banquet shows its card. The record under the card covers finished banquets.

## The rules, and how they're kept

**Every task has one answer on the table, and nearly degenerate layouts are rejected.**
- Checked on every deal, by `Layout.is_sound`: the answer is on the table, clear of the piece's
  limits, and at least 50 cm from the simple middle. The guests are level there, and aren't level
  10 cm away in any of the directions tried. No corner is under 28° or over 160°, and no edge is stubby.
- Proved: no puzzle can be made that hasn't passed that check. For the teapot, the formula for the
  center gives a point equally far from the chairs, and any other such point is within a millimeter
  of it each way.
- Only tested: the check itself, and that the other seven tasks have no second answer, which is by a
  search of sample tables. All 9999 banquets are dealt in a test, where every construction, worked
  out from crossing circles and lines, has to end on the answer that the formula gave.

**The guest who complains is the one the measurements disadvantage most.**
- Proved: no guest's measurement is worse than the complainer's, none is better than that of the
  rival she names, and the gap is the difference between their rounded figures. Somebody complains
  exactly when those figures differ.
- Only tested: taking the measurements, whether more or less is better in each task, and that the
  page gives the words to the right guest. These are compared with separate schoolbook formulas, and
  with figures that were worked out outside the program.

**A round has each kind of task exactly once, so totals are comparable.**
- Proved: every banquet has eight courses, one of each kind. Every course is scored on one scale
  from 0 to 100, where a smaller miss never scores less. Serving a course adds it only if it's the
  next, and never changes an earlier placement.
- Only tested: measuring the miss, saving and reloading, and that banquet 1 keeps its tables. Links
  and saved games hold only a banquet's number, so a change to the dealing changes what they mean.

**The card doesn't accuse you falsely.**
- Proved: given the distances, a piece counts as the middle only if it's nearer to that than to the
  answer, and one that's right on the middle, 50 cm or more away, always does. Picking out the tasks
  for each of the card's two lists finds exactly those that were judged that way.
- Only tested: finding those distances, the record's averages, and all that's drawn.

## The code

All of it is in site/src.

| Folder | What's there |
|-|-|
| geometry/ | points, segments, circles, triangles and polygons |
| rules/ | dealing, measuring, judging, drafting and the ledger, with no vars or views |
| courses/ | a file for each task, which proposes a table and constructs its answer |
| art/ | the SVG drawings |
| screens/ | the invitation, placing, the reveal and the card |

The page uses Stet's look, and extra/data_table for the record. It leaves out widgets/shortcuts,
since its only keys steer a piece and there are no commands to list. It leaves out widgets/toasts,
since a challenge's text has to stay in view for someone whose browser won't copy it.
