# Home by Lamplight

A game in a web page. It's dusk, parents are calling from their doorsteps, and the children will
walk only toward the brightest lamp that they can see. Tap streetlamps on and off to lead each child
past their own door before supper goes cold, without blowing a fuse.

There are two weeks of seven evenings, each harder than the last. Autumn's Monday points out every
tap, and in winter the dark costs supper. Press the day's name to choose another evening or season,
to generate a new town, or to copy a link to this one. The clock waits for your first tap, and you
can pause to mark lamps, which all switch when you resume. If you're stuck, the eye button shows how
the old lamplighter does it. Best scores for both weeks are kept in your browser. The arrow keys and
Space work too, and `?` lists the other keys.

It's written in Stet, whose pages are experimental. It has been tried only in Chromium.

    stet run --watch       # serves it, and needs Node 22.15 or later
    stet prove             # proves the claims
    stet test              # runs the tests, some of them in Chromium
    stet test --scripts    # also reads the page's pixels, and needs Python 3.11 or later
    stet release           # writes the site to site/dist

## The rules

- **A child heads for the brightest visible lamp, and stays put in a tie** or in the dark. They see
  to both ends of their street, and down both streets at a crossing. Distance makes no difference.
  The lamp overhead counts, and so does a tie between two lamps that lie the same way.
- **A child always goes in on reaching home,** which is the middle of their garden path. From
  Thursday on, there are quick scooters and slow toddlers among them.
- **A lamp warms up** by one level each half second, to 3, or 5 if it's a grand one. It goes cold as
  soon as it's put out.
- **A fuse blows exactly when its circuit has more lamps lit than its printed number allows.** A
  lamp counts from the moment that it's switched on. The whole circuit goes out, and can't be lit
  for five seconds. Each lamp stands on its fuse's shape, and shows it on its lantern too while
  children are in the way.
- **The score** counts the children who came in while their supper was warm. The evening ends when
  everyone is in, or when night falls. In autumn, that's ten seconds after the longest supper's time
  is up.
- **The best score** of each day in each season is kept, however low, from the weeks' evenings that
  you played. A score is saved as soon as it's settled, which is when every child is in or has a
  cold supper. Leaving before then saves nothing. Scores from before there was a winter are
  autumn's. A visit without a link opens the first of the fourteen evenings that isn't perfect, or
  Winter Sunday if they all are.
- **The coach** makes one remark at a time during play, the first of these that's true: a fuse is
  blown, a child is in a tie, a child is nearly home, a supper is nearly cold, a supper is cooling
  fast, or no suppers are left to save. Otherwise it counts the children who are out. A child who's
  out is nearly home within twelve paces of their door, if they have no glowing lamp to walk to,
  whether their supper is warm or cold. Of several children, it names the first in alphabetical
  order.
- **Every child's initial can be read,** even in a crowd. A child in a tie shows a question mark,
  unless it would lie over the initial of someone behind them.
- **Parents call** in turn until their child is in, and the turns start again whenever an evening
  begins. With reduced motion, all their bubbles show at once and hold still.
- **Each supper's name, seconds and "×3", and the day's name, are whole** and inside their boxes at
  the browser's font sizes from 16 to 24. The town gives up room to larger type. On a phone that's
  on its side, the coach's type grows only as far as the screen's height allows.
- **Muting** stops any new sound, but a chime that has begun may ring out.
- **A link always opens the same town,** with the same suppers. A winter link adds
  `&season=winter`, and any other season, or none, is autumn. One that has a town's number or a
  season, but no day, opens its Monday.
- **The week picker** opens on the season that's being played. Looking at the other changes nothing
  until you choose a card, and "Somewhere new" is in the season that you're looking at. Start over,
  the lamplighter, the next day and "Another town" keep to the season, but the autumn week's Sunday
  leads on to winter.

### Touch

- **Each finger's tap on a lamp counts once,** whatever the other fingers are doing, in play and in
  a pause. So does a tap on Pause or Resume. Taps count as the fingers lift, in that order, however
  long they were down. The other buttons take only a lone finger.
- **A drag or a pinch switches and marks nothing,** and a pinch zooms. A finger drags once it's over
  15 pixels from where it landed. One that holds still is pinching if another moves over 30 pixels
  toward it or away. But a finger that lands beside a drag, and lifts within half a second, taps.

### Marking lamps in a pause

- **Nothing warms, cools or switches during a pause,** in either season, and every part of every
  child holds still.
- **A tap in a pause marks a lamp** to be switched: on if it's out, and off if it's lit. So do Space
  and Enter, and a second tap removes the mark. The lamp shows "On" or "Off", clear of the children,
  and a screen reader says so after its name. Marking makes no sound.
- **Resume, or P, switches all the marked lamps at the same instant,** and clears the marks. A lamp
  that comes on warms up from cold. Each kind of sound is heard once, however many lamps make it.
- **A fuse goes by what's lit once they've all switched,** whatever order they were marked in. So
  swapping one lamp for another never blows it, but marking too many does. A lamp whose fuse is
  blown can be marked, but stays out, as it would if it were tapped.
- **The coach** says how to make a mark, if there are none. Otherwise it says the first of these
  that's true: Resume would blow a fuse, a marked lamp's fuse is being mended, or how many lamps
  will switch. Of several fuses, it names the first of round, diamond, square and triangle. Monday
  points out no taps in a pause.
- **Marks last** through a look at the week picker or How to play. Starting over, watching the
  lamplighter or opening a town clears them. An evening with marks counts toward the best score.
- **Nothing can be marked** before the first tap, which starts the clock, or in the lamplighter's
  round, where a tap ends a pause.

### Winter

A winter town is the autumn town of that day and number, under snow and with its own supper times.

- **A supper cools three times as fast while its child is in the dark,** which is when they're out
  and can see no glowing lamp. A lamp doesn't glow for its first half second. A child in a tie, or
  under a glowing lamp, is in the light. Nothing cools before the first tap, or during a pause.
- **While a child with a warm supper is in the dark,** they shiver, their door stands open, and "×3"
  shows at their house and in the list of suppers. That shows while the clock is stopped too, so
  that you can plan by it.
- **Night falls ten seconds after the score is settled,** if anyone is still out.
- **Every supper can be had warm.** The lamplighter plays each town at under two taps a second, and
  blows no fuse. Each supper has at least eight seconds, and a fifth of its time, left when he
  brings its child in. None starts under twenty seconds.
- **One lamp at a time** wins the week's Monday. From Thursday on, it loses a supper in the week's
  town, and in at least nine of ten new towns.
- **No taps are pointed out,** even on Monday.

### How hard winter is

Where the fuses allow, the lamplighter leaves lamps burning over children who have to wait, and
lights their next lamp before he puts out the last. He tries up to six plans, and keeps the one that
loses least heat. From Thursday on, each supper has the fewest whole seconds that the rules above
allow. Monday, Tuesday and Wednesday allow at least 3.5, 2.4 and 1.7 times what it lost in his
round.

A plain player burns one lamp at a time, leaves half a second between lamps, and always leads the
child whose supper is nearest to cold by the shortest way. They may choose that child afresh at each
lamp, or see each one home first. Both were played in all 90,000 new towns of each day, and a town
counts as lost only if both lose a supper.

| Winter    | The week's town | New towns lost |
|-----------|-----------------|----------------|
| Monday    | all saved       | 0.3%           |
| Tuesday   | lost            | 26.4%          |
| Wednesday | lost            | 65.7%          |
| Thursday  | lost            | 97.7%          |
| Friday    | lost            | 99.5%          |
| Saturday  | lost            | 99.6%          |
| Sunday    | lost            | 98.7%          |

In Chromium, on a development build, a new Winter Sunday opened in 0.23 seconds, and in 0.31 at
worst, over 100 towns. Loading the whole page from a link took 0.46, and 0.67 at worst, over 63.
That was measured by hand, and not on a phone.

## Limits

- Parents and scenery may move during a pause.
- On a screen smaller than 390 by 844, Sunday's signs and marks can be under 11 pixels. The game's
  title may be cut short to make room.
- A passing child may cover part of a sign, and a notice may cover buttons until it's dismissed.
- Saved scores that can't be read start afresh, with no message.
- A slow phone may take over a second to open a town.
- A link's day and season must be in lowercase.
- A hand-made link with a very long town number can push the help button partly off a touch screen
  that's about 765 pixels wide.

## What's proved

These hold in any town, whatever is tapped or marked. The game's time passes in ticks, 50 to the
second. The claims are in site/src, in rules/, town/, best_scores.stet and game.stet.

**The proofs cover the rules, and not the page.** It's only tested that the page switches or marks
the lamp you pressed, keeps time, stops the clock in a pause, switches your marks on Resume, draws
what's there and saves the right score. Nor is it proved that the game never hangs or panics.

### Children

- A child sees just the lamps that share a street with them. A street is ten paces wide.
- If one glowing lamp in sight is brighter than all the others, each step of a child who's out takes
  them one pace nearer to it, until they're under it. Otherwise they stay put. How often they step
  is only tested.
- A child who's out is in a tie just when they can see glowing lamps, and none is the brightest.
  They're nearly home just when they're one to twelve paces from their door, with no lamp to walk
  to.
- Nobody can walk past their door. A child keeps to the middle of the road, a pace at a time, and
  goes in on drawing level with it. They then never move again, and their supper stops cooling.
- Every generated town has the layout that this needs: straight streets from corner to corner,
  lamps and children at corners, and each door on a street, halfway between two corners.

### Lamps and fuses

- An evening starts with its town's streets, children, lamps and fuses, with nothing lit or blown.
  The streets, each fuse's number, and each lamp's place, kind and circuit never change.
- No circuit ever has more lamps lit than its number, and a blown one has none.
- A tap in play blows its lamp's fuse just when the circuit has power and would go over its number.
  Otherwise it switches that lamp alone, if it has power. No other circuit is touched.
- A tap in your own pause adds or removes that lamp's mark and no other. The game stays paused, and
  nothing else in the evening changes.
- When marked lamps are switched together, a fuse blows just when its circuit has power and would
  end up over its number. Where there's still power, the marked lamps switch and no others do. With
  no marks, nothing changes.
- The coach's forecast warns of a fuse just when switching the marked lamps would blow one, and
  picks the first that would. Failing that, it picks the first blown fuse that has a marked lamp.
  Failing that, the marked lamps are just those that would switch, and it gives their number.
  Putting the forecast into words, with the fuse's name and number, is only tested.
- Switching lamps takes no time, and moves nobody.
- A lamp comes on cold, and gains a level each half second, to 3, or 5 if it's grand. A fuse is
  mended in five seconds, however many others are blown. Time alone never blows a fuse, switches a
  lamp or dims one.

### Suppers and scores

- While its child is out, a supper loses a second each second, until it's cold. It cools three times
  as fast just when it's winter and they can see no lamp that has been lit for half a second.
- The score is the number of children who came in while their supper was warm, and it never falls.
  It's settled just when every child is in or has a cold supper. It then never changes, and no
  evening ends before it's settled.
- The evening ends just when everyone is in, or night falls. In autumn, night falls ten seconds
  after the longest supper's time is up. In winter, it falls ten seconds after the score is settled.
- Recording a score keeps the better of it and that evening's best, and changes no other evening's,
  in either season. Scores from before there was a winter are autumn's.
- The evening that's chosen for a visit without a link is the first of the fourteen that isn't
  perfect, or else Winter Sunday.

### How long suppers keep

Only the sums are proved here. It's only tested that the lamplighter's round is measured correctly,
that each child is given the right time, and so that every supper can be had warm.

- Each day has more children than the last.
- An autumn supper keeps for a multiple of the time that the lamplighter took, plus eight seconds,
  rounded up. The multiple is smaller each day, but the supper always outlasts his time.
- A winter supper keeps for at least twenty seconds. After what it lost in his round, it has at
  least eight seconds left, or a fifth of its time if that's more. From Thursday on, it has the
  fewest whole seconds that allow this. Monday to Wednesday's extra time is only tested.

## What's only tested

- How fast each kind of child walks, and which days have scooters, toddlers and grand lamps.
- That a generated town is connected and properly wired, and that every supper in it can be had
  warm. The lamplighter plays each town by the real rules, at under two taps a second, and the
  suppers are timed from his round. The tests replay his taps in generated towns. That was also done
  once, by hand, for all 630,000 towns that "Somewhere new" can choose in each season.
- That a winter town is its autumn town, and that the lamplighter has his eight seconds and his
  fifth to spare there. That a plain player wins Winter Monday and loses from Thursday on, in the
  week's towns and in fifty new ones for each day.
- That a link opens the town that it always did, whatever the player has won. The tests have
  fingerprints and total supper times for 63 towns, and open a five-digit one on the page. They have
  the total supper times of 35 winter towns too.
- That Monday's hints get everyone home from any muddle, if there's time before nightfall, and that
  where one lamp would bring a child in, the hinted one does.
- That children in a crowd don't hide each other. To that end they're drawn up to twelve paces from
  where they stand. Nor do they hide each other's initials, or which fuse a lamp is on.
- All of the page: what it draws, its controls, its clock, pausing, links and screens from 320
  pixels wide, which remark the coach makes, which evenings count toward a best score, and that a
  score is saved once it's settled and loaded again.
- That every tap counts once, by finger, mouse or key, however they overlap. test/gestures.py tries
  drags and pinches. The touches are Chromium's emulated ones, and no real phone has been tried.
- That marks exist only in your own pause, last through the dialogs, and do just what putting lamps
  out and then lighting the others would. That a mark is on the screen, in type of 11 pixels or more
  on a 390 by 844 one at font size 16, and that no child hides it. It keeps off the signs too,
  unless children stand in all three of its places in the street. No real screen reader has been
  tried.
- That a window glows for a warm supper, a child who's in has left the street, and parents call,
  with reduced motion too. test/pixels.py reads these from the screen, since a page test can't see
  color or opacity.
- That no part of a child moves once a pause is half a second old, and that parents take turns
  however an evening begins. test/motion.py watches them.
- That there's snow, that roads, lamplight and fuses stand out from it, and that a shiver, an open
  door and "×3" show, on a phone and with reduced motion. test/pixels_winter.py reads these.
- That a parent's bubble is clear of the signs, and of a child who's walking alone. A crowd can
  reach it, and is drawn in front.
- That on a 390 by 844 screen at font size 16, Sunday's signs are in type of 11 pixels or more and
  don't overlap. The children's initials are as large, except a toddler's, which is over 9.
- That the suppers, the day's name and the score are whole at each font size from 16 to 24, on
  twelve screens, and that the town keeps its room at 16. test/large_type.py measures these.
- That switches and homecomings make a sound, and that none starts while the game is muted. Nothing
  checks how they sound.

## What's checked at run time

Each town is checked as it's made, and the game panics if a corner has no wire, a child has nowhere
to start, there are fewer houses than the day has children, or the lamplighter can't bring everyone
home. A tap has to name a real lamp, each lamp has to have a fuse, and a child in a crowd has to
have a place to be drawn, as does the fuse's shape above them. Any index or sum that isn't proved
safe is checked too. No test has set one of these off.

## The code

In site/src, rules/ has the rules and town/ generates and solves neighborhoods. Neither has vars or
views, and nor does best_scores.stet, whose scores progress.stet saves. game.stet holds the state
and the clock, touch.stet counts the taps that a browser sends no click for, by the rules in
fingers.stet, picture/ draws the SVG, and panels/ has the rest.

The page uses Stet's look, icons, dialog, tabs, toasts, tooltips and shortcuts. It leaves out
extra/zoomable, since the player has to see the whole town at once, and two quick taps on a lamp
mustn't zoom. On a tall screen the town is turned upright instead. It leaves out extra/gestures too,
which hears a tap only from a lone finger, and takes zooming away from the browser.
