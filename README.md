# A Table Without a Head

This is a game that shows how well you judge geometry by eye. Touchy diplomats sit at an oddly shaped
table, and you place a dish or an edge where it looks fair. Compass and straightedge then find the true
position, and the guest you slighted most objects. After eight courses, a card tells you which relations
you see well, and which you confuse with the simple middle.

It's a web page with no server. It's written in Stet, whose pages are experimental, and it has been
tried only in Chromium.

## Starting it

You need Stet and Node 22.15 or later, and the tests need Chromium too.

    stet run --watch       # serves the game at http://127.0.0.1:8080
    stet test --scripts    # runs the tests
    stet prove             # proves the claims
    stet release           # writes the site to site/dist, which works in any folder

## Playing a banquet

A round is called a *banquet*. Drag the piece, or move it with the arrow keys (finely with Shift), and
then serve it with the button or Enter. For example:

1. Open http://127.0.0.1:8080/?banquet=1 in a browser that hasn't played it. The first course is the Runner.
2. Press the down arrow 30 times, and then Enter.
3. Watch the construction. You earn 25 points for being 43 cm from the fair spot, and your try is "Taken
   for the middle". Baroness Owl objects that she has 22 cm less room than Admiral Walrus.
4. Press **Put it right** to see the table as it should have been, and then **Next course**.
5. Play the other seven courses to reach your card. Under it, "Parallel lines" has a pull of 66%.

Every banquet has each of these tasks once.

| Course | What to find | The simple middle that tempts you |
|-|-|-|
| The Teapot | the point equally far from three chairs | the average of the chairs |
| The Sugar | the point on a rail equally far from two chairs | the rail's closest point to halfway between them |
| The Cloth | the center of the largest circle in a triangle | the triangle's balance point |
| The Cake | the point that sees three flags 120° apart | the average of the flags |
| The Corner | the line that halves an angle | halfway along the far edge |
| The Candle | the line that meets an edge squarely | halfway along that edge |
| The Runner | the line parallel to the guests' edge | halfway along the far side |
| The Border | the line that halves the table's area | halfway along the far edge |

Banquets are numbered from 1 to 9999, and each date has its own. The number decides the tables and their
order. **Another banquet** counts back from the one just played to one that you haven't begun, whatever
the date.

### The verdict

- A course earns up to 100 points, by its distance from the fair spot: 86 at 10 cm, 50 at 25 cm and 20 at
  50 cm. The room is 8 m wide. A piece starts at least 40 cm from the answer and 50 cm from the middle.
- Within 12 cm, you *saw it truly*. You *took it for the middle* if your piece is nearer to the middle than
  to the answer, and no further from the middle than half the distance between the two. Otherwise you were
  *close* within 30 cm, and *astray* beyond that.
- Guests read lengths to 1 cm, angles to 0.1° and areas to 0.1%, and any difference that shows is an
  insult. If two are exactly as badly off, the first in the list speaks. At the Cloth, a guest's bare wood
  runs to the closest part of her edge, which may be its end.
- In a window of at least 390 by 700 or 667 by 330, the table with its guests, the points, the label, the
  objection and the button that goes on all show at once. To make room, the table may shrink and the
  instruction goes.
- Construction lines never cross the masthead or the legend, and each share of an area or an angle has its
  guest's color. Each sketch on a card shows its own table, with your piece as a blue dot on top.

### The record and the pull

The *record* under the card sums up each relation over the banquets that you've finished and not forgotten.

The *pull* says how far your pieces go from the fair spot toward the simple middle. It's 0% at the fair
spot and 100% at the middle, and it's negative if you shy away. Only movement in that direction counts.
Each try is limited to 100% either way, and then they're averaged.

A try is *wild* if it's astray, and misses in any direction by more than one and a half times the distance
from the answer to the middle, both in whole centimeters. Wild tries are left out of the pull, and count in
every other column. If they're all wild, the pull reads "Too wild to tell", which sorts below any figure.

### Challenging a friend

**Challenge a friend** copies a link with the banquet's number and your points, which are taken on trust.
Opening one doesn't begin the banquet, but the browser remembers its points. A later valid challenge
replaces them, and a damaged one changes nothing. While a link is in the address, its own points show, even
if storage is full.

### Forgetting a banquet

A banquet's card has a button, **Forget this banquet**, which asks first. The focus starts on **Keep it**,
and that button, Escape, Back and a reload all change nothing. **Forget it** leads to the invitation, which
says so until you leave or reload.

In every tab, your record and averages are then as if you'd never played that banquet, and nothing else
changes. You can't undo this or play it again, since you've seen its answers. Its placements stay in
storage, but it's never offered, and its address only says that it's forgotten, above any record that's left.

## Rehearsing

A *rehearsal* is a warm-up and five more tables of one task, which are judged as at a banquet. It never
changes a banquet, the record or a friend's points, and it can't be forgotten.

- The invitation offers every task, and each row of the record offers its own. A banquet's card offers the
  course with the fewest points among those taken for the middle, or else among those not seen truly, if
  there are any. The earlier course wins a tie.
- Each of those goes on with the task's unfinished rehearsal, or else begins a new one. So does an address
  such as `?rehearse=cake`. An unknown name shows the invitation with a notice, and any `banquet=` in the
  address overrides the rehearsal.
- On the warm-up, the guests' figures and faces follow the piece, and the cloth unfolds as it moves. It has
  a verdict, but counts nowhere. The other five show no measurement until they're served.
- No table comes from a banquet, the invitation's demonstration or a rehearsal that the browser remembers.
  Each task has a size of its own, 4 to 18 cm smaller than a banquet's. Every browser gets the same tables
  in the same order. A sliding piece starts at either end of its track, by the toss of a coin, and a table
  is only used if both ends would do.
- The card has the five sketches, their average and pull, and the record's average for the task if there is
  one. It lists the task's last ten averages up to this one. It says "A new best." if there are earlier
  ones and this one, as shown, beats them all, listed or not.
- A finished rehearsal's address gains its number, as in `?rehearse=cake&card=3`, so a reload or Back shows
  its card. A number that this browser hasn't finished is ignored.

## Saving

The browser keeps your banquets in a *ledger* and your rehearsals in a *diary*. The two follow the same
rules, and trouble with one never affects the other.

- **A piece is served once, and is saved then.** A reload goes on to the next table or the card, and so
  does another tab that was at the same table. If two tabs both served it, the placement that was saved
  first stands, and takes the other's place on screen.
- **If a save fails, the game goes on.** While any course is unsaved, every banquet's courses, verdicts and
  card say "This device couldn't save your banquet.", and rehearsals do likewise. The warning covers nothing,
  and can't be dismissed. If a forgetting is unsaved, the invitation says that the banquet may be back
  after a reload.
- **The tab keeps what it couldn't save until it's reloaded,** and still follows the other tabs. Once
  there's room, its next change to the ledger or the diary saves all that it had kept for that one, and
  loses nothing that the others have saved.
- **If a save can't be read, you start afresh.** The invitation and banquets say so for the ledger, and
  rehearsals for the diary. The notice goes once you serve a piece, and the old text is then set aside
  under "ledger.unread" or "rehearsals.unread". A tab that had already read it goes on, with no notice.
- **A tab from an older release doesn't save** if that would erase what a newer one saved.

## Known limits

- Two tricks remain, which the owner allows. The Border's answer lies toward the side with more corners.
  From the simple middle, the Sugar's lies toward the longer part of the rail on about 85% of tables. At
  banquets, where those two pieces start is also a hint.
- Nothing lists your banquets, so you have to remember an old one's number.
- One bad placement in a save makes the whole of that save unreadable.
- A browser that's killed can lose its last minute. If two tabs save within a few milliseconds, one's
  change can be lost.
- If the site goes back to a build that can't forget, and you serve a course there, your forgotten banquets
  return to the record.
- If you go Back through an older challenge, its points are the ones that are remembered.
- An Enter that's meant for "Skip to the verdict" skips the verdict too, if the drawing has just ended.
- A tap within 90 cm of the piece doesn't move it, so drag it to make a small correction.

## What's proved, and what's only tested

The proofs cover what the game works out, and the games that a tab holds in memory. They say nothing of a
call that crashes or never ends, so it's only tested that all 9999 banquets can be dealt and judged.

### Proved

- **Only sound tables are dealt.** Every deal is checked, and the check passes exactly the layouts that
  meet these limits, which rules/fitness.stet states:
  - The table has at least 9 m², corners from 28° to 160°, and no edge under 110 cm. Guests sit at least
    150 cm apart.
  - The answer is at least 60 cm inside every edge, or 55 cm from the ends of a track of at least 260 cm.
    The piece can reach the simple middle, which is at least 50 cm from the answer.
  - The guests are level at the answer. At 10 cm from it, both ways along a track or in each of 24
    directions, two differ by at least 3 cm, 0.3° or 0.3%, which always draws a complaint.
- **The Teapot has one answer.** It's equally far from the three chairs to a millimeter, and any other such
  point in the room is within a millimeter of it each way. The formula only gives up on chairs that enclose
  under 500 cm². It needs them to be in a 10 m square, which is checked on every call.
- **The guest who measures worst complains,** exactly when the rounded figures differ. She names the
  best-off rival and the true gap, and the first guest wins a tie. Each guest is measured by her own
  concern, from the piece that's scored. Only the complainer is furious, and nobody has two seats at a
  table for up to six.
- **Totals are comparable.** A banquet has each task once, and each is judged by its own placement's
  distance from the answer. All share one scale from 0 to 100, on which a smaller miss never scores less,
  and the total is their sum.
- **The card doesn't accuse you falsely.** The labels and wild tries are exactly as described above. A piece
  that's taken for the middle is nearer to it before rounding too, and is never wild. One that's right on
  the middle is always caught, and earns at most 20 points. Given the verdicts, the card's two lists and the
  record's counts are right, and a pull is missing exactly when every try is wild.
- **No placement is changed or dropped.** The ledger and the diary take only the next table, and touch no
  other banquet or task. Joining a tab's copy to the saved one keeps all that's saved, and adds exactly the
  tab's later placements and its forgettings.
- **The page only writes to storage** to serve, forget, rehearse or remember a friend's points, and the last
  of those never writes over the ledger.
- **Forgetting needs a yes** to the question for that banquet's number. The ledger forgets only a finished
  banquet, changes nothing else, and never brings it back. Serving forgets nothing. The record chooses
  each finished banquet that isn't forgotten, once, and has eight times as many verdicts as banquets.
- **A rehearsal's tables are new.** Their size and the piece's start are checked on every deal. So none is
  a banquet's or another task's, and no two in a task's series have the same corners.
- **Only a warm-up previews its verdict,** and only its verdict doesn't count.
- **A rehearsal's choices are as described above.** That covers which one the diary opens, and, given the
  averages or the verdicts, the last ten, a new best and the course that a banquet's card offers.

### Only tested

- **The formulas are only tested, apart from distance.** That covers areas, angles, each guest's concern and
  whether more is better, bringing a piece onto the table, the scale's figures, the averages, the pull and
  the record's order. Measurements are compared with separate schoolbook formulas, and with figures that
  were worked out by hand.
- **The other seven tasks show no second answer** in any banquet, or in each task's first 200 rehearsals.
  On all those tables, each construction ends on the answer, each simple middle is the one listed, each
  piece starts astray, and each arrow key moves a piece from the answer and its opposite takes it back.
- **Those same tables never change,** since links and saves don't hold them. They must match their
  fingerprints to a tenth of a millimeter, both natively and as JavaScript. If that test fails, undo the
  change to the dealing, and don't write new fingerprints.
- **A rehearsal's start is no hint.** The answer is past the middle on 40 to 60% of tables, in any 200 of a
  sliding task's first 600 rehearsals. The demonstration is tested to use a banquet's size of table.
- **All that's said under "Saving" is only tested,** and so are challenges. Two tabs play at random while
  storage fills and empties, and after each turn, storage and the warnings are compared with a plain list
  of what they did. Other tests check that the banquet you confirmed is the one that's forgotten, that the
  record is as if it had never been played, and that rehearsing changes no banquet.
- **All that's on the screen is only tested,** including that it shows what the proved code worked out,
  that a table that counts gives nothing away, and that the whole game can be played by keys. Each task's
  verdict is measured in 22 windows, and a rehearsal's in three, with and without the warning. Those tests
  go by boxes and not pixels, and the smallest phones leave about 20 pixels for wider fonts.

## The code

A file's tests are beside it in a .tests file, and its styles in a .css file.

| In site/ | What's there |
|-|-|
| src/app.stet | It picks the screen for an address, and has the claims about writing to storage. |
| src/saved.stet | It keeps the ledger, the diary and friends' points. Its tests try full and damaged storage. |
| src/words.stet | It has what the page says about each task, label and total. |
| src/cast.stet | It has the delegates, their seats and their moods. |
| src/motion.stet | It finds out whether the player has asked for less motion. |
| src/geometry/ | These are points, segments, circles, triangles and polygons. |
| src/rules/ | These deal, measure, judge and keep score, with no vars or views. |
| src/courses/ | Each file proposes one task's table, and constructs its answer. |
| src/art/ | These are the SVG drawings. |
| src/screens/ | These are the screens. round.stet leads a banquet or a rehearsal from placing to its card. |
| src/testing/ | The page tests share these saved games, steps and ways to read the screen. |
| test/ | One script checks the fingerprints as JavaScript, and one runs an older release beside a newer. |
| style.css, layouts.css | The first has the colors and shared parts, and the second lists every layout. |

The page uses Stet's look, extra/data_table for the record, and widgets/dialog to ask before forgetting. It
leaves out widgets/shortcuts, since its keys only steer a piece. It leaves out widgets/toasts, since its
messages have to stay in view. A rehearsal's history has nothing to sort, so it isn't a data table. The page
has its own notice of a failed save, since on a phone Stet's covers the button that goes on.
