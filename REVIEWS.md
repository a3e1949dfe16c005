# Reviews

## 2027-01-08, after marking lamps in a pause (4923d5d)

One bug was found, and it's in the picture alone. No rule or score went wrong.

### Bugs

1. **A child who was walking goes on stepping all through a pause.**
   - **Input:** Open `?day=monday`, without reduced motion. Light B1, and press P after 1.2 seconds,
     while Ada is on her way to it. Watch her legs. Winter Monday does the same.
   - **Right answer:** She holds still, as a child who's swaying in a tie or shivering does. The
     ticket and README.md both say that nothing moves during a pause.
   - **What it did:** Her body froze, but her legs kept marching on the spot. Two seconds into the
     pause, each foot was still rising and falling by about 5 pixels on a 1280 by 800 screen. Her
     place and her supper didn't change.

### For the owner to decide

- **Should the coach warn of marks that will blow a fuse?** On Winter Sunday, light D2, pause after
  3 seconds, and mark D3 alone. The coach says "1 lamp will switch when you resume." On Resume the
  fuse blows, D3 never lights, D2 goes out, and five more children are in the dark. README.md says
  that there's no warning, but forgetting to mark the old lamp "Off" is an easy slip.
- **Should a lamp on a blown fuse take a mark?** On Winter Monday, light A1, B1, C1 and A2, pause,
  and mark A1 and B2. Both show a faint "On", and the coach says "2 lamps will switch when you
  resume." Neither does, then or once the fuse is mended. README.md allows this too.
- **Does "nothing moves" cover the parents?** They go on waving and calling during a pause.
- **Is the type large enough in a phone's browser?** Sunday's marks and signs are over 11 pixels at
  390 by 844, as asked. But a browser's own bars take some of that height, and at 390 by 664 they're
  8.3. At 320 by 568, a mark is 5.9.
- **Should the player be told if their scores can't be read?** With the saved text cut short by
  hand, every card is blank and nothing says why. The next score starts a new record, and the old
  text is kept under `progress.unread`, which the game never reads.

### What was tried

All but the last of these were on the built page, in Chromium.

- 98 evenings of random taps, pauses and marks, on every day of both seasons, against a separate
  model of README.md's rules. Lamps, fuses, marks, children, suppers, the coach and the score agreed
  at each of 300,000 ticks, and so did the scores that the weeks' evenings saved.
- Every lamp marked, in 815 pauses from Thursday to Sunday. No mark met a child, an initial or
  another mark, and each took its own taps. One lay over the edge of a sign, as README.md allows.
- Keys, touch, the dialogs and turning the screen with lamps marked, double clicks on the week's
  cards, and ten sizes of screen from 320 pixels wide. A mark is in the accessibility tree, but no
  real screen reader or phone was tried.
- Two tabs saving scores, a worse score after a better one, full storage (which the page reports),
  and damaged scores. Links with negative, huge, repeated and malformed parts.
- Towns 0 to 9,999 of every day and season, through the same rules in a command-line build. In all
  140,000, the lamplighter's taps saved every supper and blew no fuse.
