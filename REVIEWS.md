# Reviews

## 2027-01-09, at b14301f

I played the built page in Chromium, from a subfolder, by mouse, touch and keys, in ten windows from
320 by 568 to 2560 by 1300. I tried forgetting in three tabs, double clicks, a held Enter, Back and
Forward, two rehearsals in a row, odd addresses and numbers, and two time zones. I tried storage that
was full, blocked or damaged, the previous build beside this one, and 9999 finished banquets, whose
card opens in about a second. Separate formulas agreed with the answer, complainer, points and label
for 83,200 placements, at every fifth banquet and each task's first 100 rehearsals.

### Bug: a tab can stop saving for good, and lose whole banquets without a word

**Input.** Banquets 1, 2 and 3 are finished.
1. In tab A, open `?banquet=1`. Fill the site's localStorage under another key.
2. Forget banquet 1. The page says that it couldn't be saved. Press Dismiss on the notice.
3. Remove that key, so that there's room again.
4. In tab B, open `?banquet=4` and serve one course, which is saved.
5. In tab A, go from the invitation to banquet 9 without reloading, and play all eight courses.
6. Reload tab A.

**Right answer.** Banquet 9's card, since storage had room at every course. README.md says that
placements are saved, a finished banquet shows its card, and a course is served once. At the least,
the player should be told that banquet 9 isn't being saved.

**What it did.** It showed eight verdicts and a card of 800 with no warning, and saved none of them.
After the reload, banquet 9 was at "Course 1 of 8" with 0 points, and could be played again with its
answers known.

The same happens if the save that fails is a course, and tab B forgets a banquet. Tab A stops
following the others too: when B forgot banquet 2, A's record went on counting it, though README.md
says "in every tab". Rehearsals also stop saving, but keep saying so. Without step 4, the next course
is saved, along with the one that failed.

### For the owner to decide

- **A banquet warns only once that it isn't being saved.** With storage full, the notice covers "Next
  course" at 390 by 700, so the player has to dismiss it. The other seven courses then go unsaved
  with no warning. A rehearsal keeps its warning in view.
- **Forgetting uses the banquet up, and the question doesn't say so.** Someone who forgets a bad try
  in order to play it afresh, or to answer a friend's challenge, only learns afterward that she can't.
  The ticket says that the record is "as if I'd never played", and nothing about playing again.
- **A rollback undoes forgetting.** I forgot banquet 1, served a course in the previous build
  (5ba90bf), and came back to this one. The record was "over 3 banquets" again, with no notice. An old
  tab that's merely left open does no such harm: it refused to save, and said so.
- **One bad placement hides every banquet.** With one x of 886 in the saved text, the player is told
  that she's starting afresh. The old text is kept, but the page has no way to get it back.
- **At banquets, the Sugar's start is a hint.** From where it starts, the answer comes before the
  simple middle on 87% of 2000 tables. In rehearsals it's 52%.
- "Banquet 3 is forgotten." is still there after going to another page and pressing Back, if Chromium
  has kept the page in memory. It's harmless.

## 2027-01-09, at 4b9c847

The code is as it was for the review above, so its bug stands. I left full and damaged storage alone,
and looked at the drawings, long use and the browser's habits, all in Chromium.
- **Drawings:** 1200 verdicts at 390 by 700 with a friend's points, a whole banquet in each of 22
  windows, each task's rehearsal card, dark mode and forced colors.
- **Long use:** a task's 999th rehearsal, whose card opens in a quarter of a second, and 5600 turns of
  the demonstration, with no growth in memory. I dealt all 9999 banquets and each task's first 1000
  rehearsals, and looked for tricks and repeats. Every construction ends on its answer.
- **The browser:** a frozen tab, a page kept in memory for Back, pinch zoom, turning the phone during a
  drag, a pen, five locales with their own calendars or digits, and folders with odd names.
- **Random play:** 3600 steps in two tabs, with Back, Forward, reloads and forgetting. After each, both
  screens agreed with what was saved, and no placement was lost.

### Bug: a Runner rehearsal's card draws four of its five runners wrongly

**Input.** In a new browser, open `?rehearse=runner`, and lay all six runners on their answers. Look at
the card. The third rehearsal's card is the plainer case.

**Right answer.** Each sketch shows its runner from one edge of its table to the other, as it was laid,
and as its verdict shows it when the sketch is pressed.

**What it did.** Only Table 1 is right. On the first card, Table 3's runner stops some 80 cm short at
both ends, and those of Tables 2 and 4 stick out over the floor. On the third card, those of Tables 3,
4 and 5 stick out by over a meter. Every Runner rehearsal is open to it, and a banquet's card isn't.
It's only the picture: the white hem, the three marks and the points are right.

### For the owner to decide

- **The Sugar has a trick in rehearsals too.** From the simple middle, the answer lies toward the longer
  part of the rail on 83% of 6000 tables, and on 86% at banquets. README.md says that one trick remains,
  the Border's.
- **On a phone that's on its side, the objection is out of sight.** At 844 by 340 and 667 by 330, it's
  under "Next course" or below the window at all eight courses, and the button looks like the card's
  end. README.md only promises an upright phone.
- **Nothing lists your banquets.** To forget an old one, or to finish yesterday's, you have to remember
  its number. The record doesn't say which banquets it covers.
- **Back can bring an older challenge back.** Open one link for banquet 7 and then a second, and go Back
  through the first. The first friend's points are the ones remembered from then on.
- **Enter can skip a verdict.** If it's pressed for "Skip to the verdict" a tenth of a second after the
  drawing has ended, it goes on to the next table. A warm-up's verdict can't be seen again.
- **A tap within 90 cm of the piece doesn't move it,** though a tap further off does, and so does a
  click. Only a drag makes a small correction on a phone.
