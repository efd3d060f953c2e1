# A Table Without a Head

A game of geometry by eye. Touchy diplomats sit at an oddly shaped table, and you place a dish or an
edge where it looks fair. Compass and straightedge then find the true position, and the guest you
slighted most objects. After eight courses, a card shows which relations you see well and which you
confuse with the simple middle. You can then rehearse any one of them.

    stet run --watch    # serves it at http://127.0.0.1:8080
    stet test           # needs Node 22.15 or later, and Chromium
    stet prove          # proves the claims
    stet release        # writes the site to site/dist, which works in any folder

It's written in Stet, whose pages are experimental. It has been tried only in Chromium.

## Playing

Drag the piece, or move it with the arrow keys (finely with Shift), and then serve it by the button
or by Enter. After the verdict, **Put it right** shows the table as it should have been.

| Course | Find | The simple middle that tempts you |
|-|-|-|
| The Teapot | the point equally far from three chairs | the average of the chairs |
| The Sugar | the point on a rail equally far from two chairs | the rail's closest point to halfway between them |
| The Cloth | the center of the largest circle in a triangle | the triangle's balance point |
| The Cake | the point that sees three flags 120° apart | the average of the flags |
| The Corner | the line that halves an angle | halfway along the far edge |
| The Candle | the line that meets an edge squarely | halfway along that edge |
| The Runner | the line parallel to the guests' edge | halfway along the far side |
| The Border | the line that halves the table's area | halfway along the far edge |

- A round is a *banquet*, numbered from 1 to 9999. The number decides all eight tables and their
  order, and each date has its own. **Challenge a friend** copies a link with the number and your
  points. There's no server, so those points are taken on trust.
- Once a valid challenge has been opened, the browser remembers its points for that banquet, however
  you come back. A later valid one replaces them, and a damaged one changes nothing. Opening one
  doesn't begin the banquet. While a link is in the address, its own points show, even if storage is
  full.
- A course earns up to 100 points, by the distance from the fair spot: 86 at 10 cm, 50 at 25 cm and
  20 at 50 cm. The room is 8 m wide.
- Within 12 cm, you saw it truly. You took it for the middle if your piece is nearer to the middle
  than to the answer, and no further from the middle than half the distance between the two.
  Otherwise you were close within 30 cm, and astray beyond that.
- A try is *wild* if it's astray, and its miss is more than one and a half times the distance from
  the answer to the simple middle, both in whole centimeters. Its direction doesn't matter. The record
  leaves wild tries out of the pull, and counts them in every other column. If all of a relation's
  tries are wild, its pull reads "Too wild to tell". That sorts as lower than any figure, so it's last
  when the highest pull is first, and first the other way round.
- A piece starts at least 40 cm from the answer, and at least 50 cm from the simple middle.
- Lengths are read to 1 cm, angles to 0.1° and areas to 0.1%. Any difference that shows is an
  insult. If two guests are exactly as badly off, the first in the list speaks.
- A guest's bare wood runs from the cloth to the closest part of her edge, which may be its end.
- Construction lines never cross the masthead or the legend. Each share, of an area or an angle, is
  filled with its guest's color. In the card's sketches, a blue dot on top of the two marks shows
  where you put the piece. Each sketch shows its own table and piece, whatever else is on the page.
- In a window of at least 390 by 700, or at least 667 by 330, a verdict shows the table with its guests,
  the points, the label, the whole objection and the button that goes on, all at once. To make room on
  a phone, either way up, the table may shrink, and the instruction goes once the piece is served. The
  rest may need scrolling.
- A course is served once. Placements are saved in the browser, so a reload goes on to the next
  course, and a finished banquet shows its card. The record under the card covers the finished banquets
  that you haven't forgotten. A piece that hasn't been served isn't saved, and a browser that's killed
  can lose its last minute.
- For as long as a course of any banquet is unsaved, each course and each banquet's card says "This
  device couldn't save your banquet." So does a verdict, since you might leave from there. The warning
  covers nothing, and has nothing to dismiss. A forgetting that's unsaved doesn't bring it up.
- A tab whose save has failed keeps what it couldn't save until it's reloaded, and still follows the
  other tabs. Once there's room, its next course or forgetting saves all that it has served or forgotten,
  and keeps all that the others have saved. Its next rehearsal table does the same for rehearsals. If two
  tabs served the same course or table, the placement that was saved first stands, and takes the other's
  place on screen.
- A tab that was left open from an older release doesn't save if that would erase what a newer one saved.
- While the saved games can't be read, the invitation and the banquet say so, and you start afresh.
  The notice goes once you serve a course, and the old text is then set aside under "ledger.unread".
  A tab that had already read the games goes on with them, and shows no notice.
- **Another banquet** counts back from the one just played, to one that you haven't begun. It doesn't
  know the date, since any banquet can be chosen by number.

## Forgetting a banquet

- A finished banquet's card has a quiet button, **Forget this banquet**, and a rehearsal's has none.
  It asks "Forget banquet 1? You can't undo this, and you can't play it again.", with the focus on
  **Keep it**. That button, Escape, Back and a reload all change nothing.
- **Forget it** leads to the invitation, which says "Banquet 1 is forgotten." until you leave or reload.
  From then on, in every tab, the record and a rehearsal's "At banquets you average" are as if you'd
  never played that banquet. No other banquet changes, and nor does a rehearsal or a friend's points.
- A forgotten banquet can't be played again, since a course is served once and you've seen its
  answers. Its placements stay in storage, but its address only says that it's forgotten, above the
  record if any banquet is left in that. **Another banquet** passes over it, and if it's today's, the
  invitation offers another.
- With storage full, the invitation says "That couldn't be saved, so banquet 1 may be back after a
  reload." instead. The banquet is then forgotten only in that tab, unless a later save succeeds.

## Rehearsing

A *rehearsal* is six tables of one task: a warm-up, and then five that count. The rules above on
points, labels, starting places, complaints, phones and keys hold for it too. It never changes a
banquet, the record or a friend's points.

- On the warm-up, the guests' figures and faces follow the piece, and the cloth is unfolded as it
  moves. It has its construction and verdict, but earns no points and counts nowhere. The other five
  show no measurement until they're served.
- No table is from a banquet, the invitation's demonstration or an earlier rehearsal that the browser
  remembers. To make sure of that, a rehearsal's tables are 4 to 18 cm smaller than a banquet's, and
  each task has a size of its own. Every browser gets a task's tables in the same order, so one that
  has lost its rehearsals begins again from the first.
- A sliding piece starts at either end of its track, by the toss of a coin, so the answer is past the
  middle about half the time. A table is only used if both ends are fit to start from.
- The invitation offers all eight tasks, and each row of the record offers its own. A banquet's card
  offers the course with the fewest points among those taken for the middle, or failing those, among
  those not seen truly. The earlier course wins a tie, and if all were seen truly it offers none.
- The address is `?rehearse=` with teapot, sugar, cloth, cake, corner, candle, runner or border. Any
  other name shows the invitation with a notice. An address that also has `banquet=` ignores the
  rehearsal, even if there's no such banquet.
- Each way in goes on with the task's unfinished rehearsal, or else begins a new one. Once it's
  finished, the address gains its number, as in `?rehearse=cake&card=3`, so that a reload or Back shows
  that card. A number that this browser hasn't finished is ignored.
- The card has the five sketches, their average and pull as the record works them out, and the
  record's average for that task if the record has a banquet. It lists the averages of the task's
  last ten rehearsals, ending with this one. It says "A new best." if this average, as shown, beats
  every earlier one, including those that are no longer listed. A first rehearsal doesn't say it.
- A table is served once, and another tab that was at it moves on, as at a banquet. With storage full,
  rehearsals go on until the page is reloaded. For as long as a table is unsaved, each table, verdict and
  card says "This device couldn't save your rehearsal."
- While the saved rehearsals can't be read, a rehearsal says so, and you start afresh. The notice goes
  once you serve a table, and the old text is then set aside under "rehearsals.unread". A tab that had
  already read them goes on with them. Unreadable rehearsals don't affect banquets, nor the reverse.

## Known limits

- Two tricks remain, which the owner allows. The Border's answer lies toward the side with more
  corners. From the simple middle, the Sugar's lies toward the longer part of the rail on about 85% of
  tables. At banquets, where those two pieces start is also a hint.
- Nothing lists your banquets, so you have to remember an old one's number.
- One bad placement in a save makes the whole of that save unreadable.
- If you go Back through an older challenge, its points are the ones that are remembered.
- An Enter that's meant for "Skip to the verdict" skips the verdict too, if the drawing has just ended.
- A tap within 90 cm of the piece doesn't move it, so drag it to make a small correction.

## The rules, and how they're kept

The proofs are about what the game works out, and the games that a tab holds in memory. All the rules
below share three gaps:
- **Saving is only tested,** and so are reloads, other tabs, older saves, and full or damaged storage.
- **What's on the screen is only tested,** including that it's the table and the figures that the
  proved code worked out.
- **A proof says nothing of a call that crashes or never ends.** That every banquet can be dealt and
  judged is only tested, on all 9999 of them.

A test on "every table" covers all 9999 banquets, and the first 200 rehearsals of each task.

**Every task has one answer on the table, and nearly degenerate layouts are rejected.**
- Checked on every deal, by `Layout.is_sound`:
  - The table has at least 9 m², corners from 28° to 160°, and no edge under 110 cm. Guests sit at
    least 150 cm apart.
  - The answer is at least 60 cm inside every edge. For a piece that slides, it's on a track of at
    least 260 cm, and at least 55 cm from its ends.
  - The piece can reach the simple middle, which is at least 50 cm from the answer.
  - The guests are level at the answer. At 10 cm from it, two differ by at least 3 cm, 0.3° or 0.3%,
    both ways along a track, or in each of 24 directions.
- Proved: the check passes exactly the layouts that meet those limits, and no other layout is dealt.
  A difference of 3 cm, 0.3° or 0.3% always draws a complaint. rules/fitness.stet states the limits.
- Proved for the teapot: the answer is equally far from the three chairs, to a millimeter. Any other
  such point in the room is within a millimeter of it each way. The formula only gives up on chairs
  whose triangle is under 500 cm². It needs them to be in a 10 m square that holds the room, which is
  checked on every call.
- Only tested: the formulas that the check measures with, apart from distance. Those are for areas,
  angles, directions, depth from an edge, the nearest allowed place and the guests' measurements.
- Only tested: that the other seven tasks have no second answer. Every table of every banquet is
  tried at 41 stops along its track, or at 120 places round its answer. Every construction, worked out
  from crossing circles and lines, has to end on the answer, and nobody may object to a piece there.

**The guest who complains is the one the measurements disadvantage most.**
- Proved: somebody complains exactly when the guests' rounded figures differ. Nobody measures worse
  than she does, or better than the rival she names, and the gap is the difference between their two
  figures. In an exact tie the first guest speaks, and the first rival is named.
- Proved: each guest has one measurement, of her own concern (her reach or her slice, say), taken from
  the piece that's scored. Only the complainer is furious, and nobody has two seats at a table for up
  to six.
- Only tested: which concern each guest is given, the formula that measures it, and whether more or
  less is better. These are compared with separate schoolbook formulas, and with figures that were
  worked out outside the program. All that's measured has to be on the table, with the piece at places
  all round its rim.

**A round has each kind of task exactly once, so totals are comparable.**
- Proved: every banquet has eight courses, one of each kind. Each course is judged by its own
  placement, and its miss is the piece's distance from the answer, to the nearest centimeter. Every
  miss is scored on one scale from 0 to 100, where a smaller one never scores less, and the total is
  the sum of those scores.
- Proved: the *ledger*, which holds your banquets, takes a course only if it's the next, and touches no
  other banquet. It never changes or drops an earlier placement.
- Proved: the page only writes to storage to serve a course, forget a banquet, rehearse, or remember a
  friend's points. The last of those never writes over the ledger.
- Only tested: bringing a placement onto the table, the scale's figures, and that serving a course
  saves one placement and keeps the rest. So is which friend's points are remembered and shown.

**A failed save never harms what's saved, and is made good once there's room.**
- Proved: joining a tab's ledger or diary to the saved one keeps every saved placement as it is, and
  adds exactly those of the tab's that come after them. A banquet is then forgotten exactly if either
  had forgotten it.
- Only tested: that this is what a tab shows and saves. Two tabs play at random while storage fills and
  empties, and after each turn, storage is compared with a plain list of what they've done.
- Only tested, in the same play: that the page warns exactly while a course or a table is unsaved, and
  tells of each forgetting that is.
- Only tested, by a script in site/test: that a tab from an older release leaves a newer one's save alone.
- The browser has no lock on storage, so if two tabs save within a few milliseconds, one's change can
  be lost.

**A banquet's number keeps its tables,** since links and saved games hold only that number.
- Only tested: the order, tables, seats, answers and middles of all 9999 banquets have to match
  rules/fingerprints.txt, to a tenth of a millimeter. A script in site/test checks that again in
  Node, as JavaScript. The page computes its sines with Stet's own code and not the browser's, so
  Firefox and Safari should deal the same, though neither has been tried. If the test fails, undo the
  change to the dealing, and don't write new fingerprints.

**The card doesn't accuse you falsely.**
- Proved: a piece is seen truly, close or taken for the middle exactly as "Playing" says, by its own
  distances in whole centimeters. One that's taken for the middle is nearer to it than to the answer
  before rounding too. One that's right on the middle is always caught, and earns at most 20 points.
- Proved: each of the card's two lists has exactly the tasks that were judged that way. A row of the
  record counts those two labels correctly, among the verdicts that it's given.
- Proved: a try is wild exactly as "Playing" says, and one that's taken for the middle never is. A row
  has no pull exactly when all of its tries are wild.
- Only tested: the pull's figure, including that wild tries have no part in it, and the record's
  averages and order.
- Only tested, on every table: that each simple middle is the one listed above, and that every piece
  starts where it would be judged astray.

**Only a banquet that you've confirmed is forgotten, and the record covers all the rest.**
- Proved: forgetting only begins after a yes to the question for that banquet's number.
- Proved: the ledger forgets a banquet only if it's finished, and then changes no placement and no
  other banquet. Serving a course forgets nothing, and the ledger never brings a banquet back.
- Proved: the banquets that are chosen for the record are exactly the finished ones that aren't
  forgotten, each of them once. There are eight times as many verdicts as banquets.
- Only tested: that the record's figures come from those banquets, by comparing them with a game in
  which the forgotten ones were never played.
- Only tested: that the banquet you confirmed is the one that's saved as forgotten, and that rehearsals
  and friends' points are left alone. So are the question's words and buttons, a phone and the keys.
- A rollback undoes it: if the site goes back to a build that can't forget, and you serve a course
  there, your forgotten banquets return to the record.

**A rehearsal's tables are new, and where a piece starts is no hint.**
- Checked on every deal: the table is of the size that's kept for rehearsing that task. The piece
  starts at least 40 cm from the answer and 50 cm from the middle, where it would be astray.
- Proved from those checks: no rehearsal's table is a banquet's, or another task's, and each is as
  sound as a banquet's. No two tables in a task's series have the same corners.
- Only tested: that the demonstration has the banquets' size of table, and that earlier rehearsals keep
  their tables as more are dealt. The first 200 rehearsals of each task have fingerprints, which are
  checked as the banquets' are, since a saved rehearsal holds only its placements.
- Only tested: from where the piece starts, the answer is past the middle on 40 to 60% of tables, in
  every run of 200 among a sliding task's first 600 rehearsals.

**Rehearsing changes no banquet, and a table that counts gives nothing away.**
- Proved: the *diary*, which holds your rehearsals, takes a table only if it's the next, and touches no
  other task. It never changes or drops a placement. It opens the first unfinished rehearsal, unless
  it's given the number of a finished one.
- Proved: only a warm-up offers a preview of its verdict, and a banquet's course is never a warm-up.
  The verdicts that count are all of a rehearsal's but the warm-up's.
- Proved, given a task's averages: the last ten are listed, and a new best is exactly as "Rehearsing"
  says. So is the course that a banquet's card offers, given its verdicts.
- Only tested: that a rehearsal leaves your banquets, the record and a friend's points as they were.
  So are its averages and pull, and that a table with no preview shows no measurement until it's served.

**What's shown can be seen.**
- Only tested: that each task's verdict fits, in 22 windows of both shapes, that lines keep off the words,
  that shares keep their colors, and that a sketch shows its three places. Those tests go by boxes and
  style sheets, and read no pixels. The smallest phones leave about 20 pixels for wider fonts.
- Only tested: that each task's verdict fits in a rehearsal too, at 390 by 700, 667 by 330 and 844 by 340.
  Both are tried with and without the warning of a failed save.
- Only tested: that each sketch on a card has its own table and piece, and refers to no part of another.
- Only tested: the notice about saves that can't be read, and that an older save still opens.

**The whole game can be played by keyboard.**
- Only tested: a banquet is played by keys alone, from the invitation to a challenge, and so is a
  rehearsal. On every table, each arrow key moves a piece that's at the answer by a whole step, and its
  opposite takes it back.

## The code

All of it is in site/src.

| Folder | What's there |
|-|-|
| geometry/ | points, segments, circles, triangles and polygons |
| rules/ | dealing, measuring, judging, drafting, the ledger and the diary, with no vars or views |
| courses/ | a file for each task, which proposes a table and constructs its answer |
| art/ | the SVG drawings |
| screens/ | the invitation, placing, the reveal, the cards and forgetting |

The page uses Stet's look, extra/data_table for the record, and widgets/dialog to ask before
forgetting. It leaves out widgets/shortcuts, since its only keys steer a piece and there are no
commands to list. It leaves out widgets/toasts, since a challenge's text has to stay in view for
someone whose browser won't copy it, and "Banquet 1 is forgotten." belongs to the invitation. A
rehearsal's history is a list of ten figures drawn as columns, with nothing to sort, so it isn't a data
table. The page has its own notices of a failed save, since on a phone Stet's covers the button that
goes on, and it doesn't come back once it has been dismissed.
