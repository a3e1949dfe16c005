# Reviews

The four bugs below have been fixed, and the owner has answered the questions. README.md has the
rules and limits that came of them.

## 2027-01-08, after marking lamps in a pause (4923d5d)

One bug was found, and it's in the picture alone. No rule or score went wrong.

### Bugs

1. **A child who was walking goes on stepping all through a pause.**
   - **Input:** Open `?day=monday`, without reduced motion. Light B1, and press P after 1.2 seconds,
     while Ada is on her way to it. Watch her legs. Winter Monday does the same.
   - **Right answer:** She holds still, as a child who's swaying in a tie or shivering does. The
     ticket and README.md both say that nothing moves during a pause.
   - **What it did:** Her body froze, but her legs kept marching on the spot. Two seconds into the
     pause, each foot was still rising and falling by about 5 pixels on a 1280 by 800 screen. Her
     place and her supper didn't change.

### For the owner to decide

- **Should the coach warn of marks that will blow a fuse?** On Winter Sunday, light D2, pause after
  3 seconds, and mark D3 alone. The coach says "1 lamp will switch when you resume." On Resume the
  fuse blows, D3 never lights, D2 goes out, and five more children are in the dark. README.md says
  that there's no warning, but forgetting to mark the old lamp "Off" is an easy slip.
- **Should a lamp on a blown fuse take a mark?** On Winter Monday, light A1, B1, C1 and A2, pause,
  and mark A1 and B2. Both show a faint "On", and the coach says "2 lamps will switch when you
  resume." Neither does, then or once the fuse is mended. README.md allows this too.
- **Does "nothing moves" cover the parents?** They go on waving and calling during a pause.
- **Is the type large enough in a phone's browser?** Sunday's marks and signs are over 11 pixels at
  390 by 844, as asked. But a browser's own bars take some of that height, and at 390 by 664 they're
  8.3. At 320 by 568, a mark is 5.9.
- **Should the player be told if their scores can't be read?** With the saved text cut short by
  hand, every card is blank and nothing says why. The next score starts a new record, and the old
  text is kept under `progress.unread`, which the game never reads.

### What was tried

All but the last of these were on the built page, in Chromium.

- 98 evenings of random taps, pauses and marks, on every day of both seasons, against a separate
  model of README.md's rules. Lamps, fuses, marks, children, suppers, the coach and the score agreed
  at each of 300,000 ticks, and so did the scores that the weeks' evenings saved.
- Every lamp marked, in 815 pauses from Thursday to Sunday. No mark met a child, an initial or
  another mark, and each took its own taps. One lay over the edge of a sign, as README.md allows.
- Keys, touch, the dialogs and turning the screen with lamps marked, double clicks on the week's
  cards, and ten sizes of screen from 320 pixels wide. A mark is in the accessibility tree, but no
  real screen reader or phone was tried.
- Two tabs saving scores, a worse score after a better one, full storage (which the page reports),
  and damaged scores. Links with negative, huge, repeated and malformed parts.
- Towns 0 to 9,999 of every day and season, through the same rules in a command-line build. In all
  140,000, the lamplighter's taps saved every supper and blew no fuse.

## 2027-01-08, a second look at the same code (d711782)

This looked where the first review didn't: two fingers, the browser's own settings, a slow device
and Monday's hints. Three bugs were found. The first loses taps, and the others are in the picture
alone. No rule or saved score went wrong. The bug and the questions above are still open.

### Bugs

1. **Two taps that overlap on a touch screen are both lost.**
   - **Input:** Open `?day=monday&season=winter` on a 390 by 844 touch screen. Put one thumb on B1,
     put the other on C2 30 ms later, and lift each after about 90 ms.
   - **Right answer:** B1 and C2 light. SPEC.md says to tap lamps on and off, the ticket's case 3
     begins "light B1 and C2 together", and winter "asks for quick hands".
   - **What it did:** Neither lamp lit, the clock didn't start, and nothing said why. It's the same
     with the thumbs 0, 60 or 80 ms apart, and both light once the first lifts before the second
     lands. In play, overlapping taps switch nothing while the suppers go on cooling, and in a pause
     they mark nothing. One tap is lost too if another finger is resting on the scenery. These were
     Chromium's emulated touches, and not a real phone's.
2. **With large type, "×3" is cut out of the list of suppers.**
   - **Input:** Set the browser's font size to 24, which is Chrome's "Very large". Open
     `?day=sunday&season=winter` in a 1024 by 768 window.
   - **Right answer:** All eight suppers show "×3", as README.md says that they do while their
     children are in the dark.
   - **What it did:** Only Esi's was whole. Hana's and Gus's were down to a sliver of the "×", and
     the other five lost some or all of the 3. At size 20, three of them overflow by up to 6 pixels.
     The houses still show "×3".
3. **After Start over, parents can call in unison.**
   - **Input:** Open `?day=monday`, without reduced motion. Light C2, and after 3 seconds put it out
     and light B2, which brings Ben in. Press R 7.7 seconds after the page opened.
   - **Right answer:** "Ada!" and then "Ben!", as on a fresh page. README.md says that parents call
     in turn.
   - **What it did:** Both bubbles came and went together, in both of the rounds that were watched.
     How far they're out of turn depends on when R is pressed.

### For the owner to decide

- **Does "a town opens within a second" cover a slow phone?** In the release build, a new Winter
  Sunday took 0.2 to 0.3 seconds. With the processor slowed four times it took 0.9 to 1.0, and at
  six times, 1.2 to 1.5. The game's clock still kept time.
- **May a child hide the seconds on a house?** On Tuesday, watch the lamplighter for 15.5 seconds,
  and Ada's head covers the foot of the 7 in "Ada 37". His round does the like on nine of the
  fourteen evenings, mostly by less. The list of suppers still has the number.
- **Should a notice cover a phone's buttons?** At 390 by 844 with storage blocked, "Your changes
  couldn't be saved" lies over the score's line, "Try again" and "On to Tuesday". If copying a link
  is refused, that notice lies over the picker's Close. Each has a button to dismiss it.

### What was tried

The hints were played through `stet eval`, and the rest on the release build, in Chromium.

- Following Monday's hints against the real suppers, which the tests do only in the week's town.
  Every supper was warm in 500 new towns with each tap 0.3, 0.6 or 1 second late, in 300 at 1.5
  seconds, and in the week's town at up to 4.
- The lamplighter in 42 linked towns, with five-digit, negative and 64-bit numbers, under uneven
  frames, three-second stalls and random pauses. He saved every supper, blew no fuse and recorded no
  score, and the page's supper times were those of `stet eval`.
- Every shortcut inside both dialogs, where none acts. Scrolling the rules by the arrow keys, Caps
  Lock, keys after the focused button is disabled, and a click or a touch outside the picker.
- Fourteen screens as a phone or a tablet, with the larger type that touch brings. No button, remark
  or supper was cut off. Forced colors, and font sizes of 20 and 24.
- Winning in one page, and then going Back to an older one and winning there, which kept both
  scores. Blocked storage, a refused clipboard, and sound starting from a first touch or key.
