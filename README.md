# Home by Lamplight

This is a puzzle game in a web page. It's dusk, parents are calling from their doorsteps, and the
children will walk only toward the brightest lamp that they can see. You tap streetlamps on and off
to lead each child past their own door before supper goes cold, without blowing a fuse. There's a
week of evenings in autumn and another in winter, and the game can generate more towns.

It's written in Stet, whose pages are experimental, and has been tried only in Chromium.

## Play an evening

You need Stet, and Node 22.15 or later. In this folder, run:

    stet run --watch

Then open <http://127.0.0.1:8080/?day=monday>. Lamps are named like the squares of a map, and this
is Monday's town in a window that's wider than it's tall. Ada starts at A1 and Ben at C3.

    A1 - B1 - C1
    |    |
    A2 - B2 - C2
    |         |
    A3   B3 - C3

1. Tap B1 and C2. Ada walks to the one and Ben to the other, which takes three seconds.
2. Once they've both stopped, tap B1 and C2 again to put them out.
3. Tap B2. Each child passes their own door on the way to it, and goes in.

Do that within twenty seconds of your first tap, and the evening ends with "Every window is glowing"
and "2 of 2 suppers were still warm." The bubbles over the lamps point out another way to win.

Press the day's name to choose an evening, generate a town or copy a link. If you're stuck, the eye
button shows how the old lamplighter does it. The arrow keys and Space work too, and `?` lists the
other keys.

## The rules that are proved

These hold in any town, whatever is tapped or marked. The proofs cover the rules and not the page,
so it's only tested that the page switches the lamp you pressed, keeps time, stops in a pause and
draws what's there. Nor is it proved that the game never hangs or panics.

- **A child heads for the brightest visible lamp, stays put in a tie, and always goes in on reaching
  home.** They stay put in the dark too. Distance makes no difference, the lamp overhead counts, and
  so does a tie between lamps that lie the same way.
- **A fuse blows exactly when its circuit has more lamps lit than its printed number allows.** A
  lamp counts from the moment that it's switched on. The whole circuit goes out, and can't be lit
  for five seconds, however many others are blown.

### Children and lamps

- A child sees just the lamps that share a street with them, and a street is ten paces wide.
- A child keeps to the middle of the road, a pace at a time, so nobody can walk past their door.
  Once in, they never move again, and their supper stops cooling. How often they step is only
  tested.
- Every town has straight streets from corner to corner. Lamps stand and children start at corners,
  and each door is halfway along a block. An evening starts in its town, with nothing lit or blown.
  The streets, each fuse's number, and each lamp's place, kind and circuit never change.
- A lamp comes on cold, and gains a level each half second, up to 3, or 5 if it's grand. So it
  doesn't glow for its first half second. It goes cold as soon as it's put out.
- A tap switches that lamp alone, if it has power and doesn't blow its fuse. It takes no time, moves
  nobody and touches no other circuit. Time alone never blows a fuse, switches a lamp or dims one.

### Marks

- A tap in your own pause marks that lamp to be switched, or removes its mark, and changes nothing
  else.
- The marked lamps, and no others, switch at the same instant. A fuse goes by what's lit once they
  all have, so swapping one of its lamps for another never blows it, but marking too many does. A
  marked lamp whose fuse is blown stays out.
- The coach's forecast warns of the first fuse that the marks would blow. Failing that, it picks the
  first blown fuse that has a marked lamp, or else counts the lamps that will switch. Putting this
  into words is only tested.

### Suppers and scores

- While its child is out, a supper loses a second each second. In winter it cools three times as
  fast while they can see no glowing lamp, so a child in a tie is in the light.
- The score counts the children who came in while their supper was warm, and never falls. It's
  settled when every child is in or has a cold supper, and then it never changes.
- The evening ends when everyone is in or night falls, and never before the score is settled. In
  autumn, night falls ten seconds after the longest supper's time is up. In winter, it falls ten
  seconds after the score is settled.
- Recording a score keeps that evening's best, however low, and changes no other evening's. Scores
  from before there was a winter are autumn's.
- The evening that's chosen for a visit without a link is the first of the fourteen that isn't
  perfect, or else Winter Sunday.

### How long suppers keep

The lamplighter plays each town first, and its suppers are timed from his round. These sums are
proved, but measuring his round and giving each child the right time are only tested.

- Each day has more children than the last.
- An autumn supper keeps for a multiple of the time that he took, plus eight seconds, rounded up.
  The multiple is smaller each day, but the supper always outlasts his time.
- A winter supper keeps for at least twenty seconds. After what it lost in his round, it has at
  least eight seconds and a fifth of its time left. From Thursday on, it has the fewest whole
  seconds that allow this.

## The rules that are only tested

### Towns

- Every town is connected and properly wired, and a winter town is the autumn town of that day and
  number, under snow. Quick scooters and slow toddlers come on Thursday, and grand lamps on Friday.
- Every supper can be had warm. The lamplighter saves them all at under two taps a second, and blows
  no fuse. The tests replay his taps in generated towns, and that was once done by hand for all
  630,000 towns that "Somewhere new" can choose in each season.
- In winter, where the fuses allow, he leaves lamps burning over children who have to wait, and
  lights their next lamp before he puts out the last. He keeps the warmest of up to six plans.
  Monday, Tuesday and Wednesday allow at least 3.5, 2.4 and 1.7 times what a supper lost in it.
- A plain player wins the week's Winter Monday. From Thursday on, they lose a supper in the week's
  town, and in at least nine of ten new ones. They burn one lamp at a time, leave half a second
  between lamps, and lead the child whose supper is nearest to cold by the shortest way. A town
  counts as lost only if they lose both by choosing afresh at each lamp and by seeing each child
  home. Of each day's 90,000 new towns, they lost 0.3% on Monday, 26.4% on Tuesday, 65.7% on
  Wednesday, and at least 97.7% from then on.

### Links and best scores

- A link always opens the same town with the same suppers, whatever has been won. A winter link adds
  `&season=winter`, and any other season is autumn. One with a number or a season, but no day, opens
  its Monday. If the browser won't copy a link, a notice gives it.
- A score is saved in the browser as soon as it's settled, and not before. Only the weeks' evenings
  that you played yourself count, with or without marks.
- The week picker opens on the season that's being played. Looking at the other changes nothing
  until you choose a card, and "Somewhere new" is in the season that you're looking at. Everything
  else keeps to the season, except that the autumn week's Sunday leads on to winter.

### Pausing

- The clock waits for your first tap. In a pause, nothing warms, cools or switches, and every part
  of every child holds still within half a second.
- Space and Enter mark a lamp as a tap does. It shows "On" or "Off", and a screen reader says so
  after its name, though no real one has been tried. Resume, or P, switches the marked lamps and
  clears the marks.
- Marks last through the week picker and How to play. Starting over, watching the lamplighter or
  opening a town clears them. Nothing can be marked before the first tap, or in the lamplighter's
  round, where a tap ends a pause.

### The coach and the hints

- During play, the coach makes the first of these remarks that's true: a fuse is blown, a child is
  in a tie, a child is nearly home, a supper is nearly cold, a supper is cooling fast, or no suppers
  are left to save. Otherwise it counts the children who are out. In a pause, it gives its forecast,
  or says how to make a mark if there are none.
- Of several children it names the first in alphabetical order, and of several fuses the first of
  round, diamond, square and triangle.
- A child is nearly home if they're one to twelve paces from their door with no lamp to walk to,
  even if their supper is cold. Who is nearly home, in a tie or cooling fast is proved.
- Only autumn's Monday points out taps, and not in a pause. Its hints get everyone home from any
  muddle, if there's time, and where one lamp would bring a child in, the hinted one does.

### Touch and sound

- Each tap on a lamp, Pause or Resume counts once, whatever the other fingers, the mouse and the
  keys are doing. Taps count as the fingers lift, however long they were down. The other buttons
  take only a lone finger.
- A drag or a pinch switches and marks nothing, and a pinch zooms. A finger drags once it's over 15
  pixels from where it landed. One that holds still is pinching if another moves over 30 pixels
  toward it or away. But a finger that lands beside a drag, and lifts within half a second, taps.
  The tests use Chromium's emulated touches, and no real phone has been tried.
- Switches and homecomings make a sound, and marking doesn't. On Resume, each kind of sound is heard
  once. Muting stops any new sound, but a chime may ring out. No test hears how they sound.

### The picture

- A child goes in at the middle of their garden path, and the window glows if supper is warm.
- Parents call in turn until their child is in, and the turns start again with each evening. With
  reduced motion, their bubbles all show at once and hold still. A bubble keeps clear of the signs
  and of a child who's walking alone, but a crowd may be drawn in front of it.
- While a supper is cooling fast, its child shivers, their door stands open, and "×3" shows at the
  house and in the list of suppers, even while the clock is stopped. Roads, lamplight and fuses
  stand out from the snow.
- Children in a crowd are drawn up to twelve paces from where they stand, so that each child and
  each initial can be seen. A child in a tie shows a question mark, unless it would hide an initial.
- Each lamp stands on its fuse's shape, and shows it on its lantern too while children are in the
  way. No child hides a lamp's mark, which keeps off the signs unless children stand in all three
  of its places in the street.
- On a 390 by 844 screen at font size 16, Sunday's signs don't overlap. Signs, marks and initials
  are in type of 11 pixels or more, except a toddler's initial, which is over 9.
- The suppers, the day's name and the score are whole and inside their boxes, on screens from 320
  pixels wide and at the browser's font sizes from 16 to 24. The town gives up room to larger type.
  On a phone on its side, the coach's type grows only as far as the height allows.

## What's checked at run time

Each town is checked as it's made, and the game panics if a corner has no wire, a child has no house
or nowhere to start, or the lamplighter can't bring everyone home. A tap has to name a real lamp,
each lamp has to have a fuse, and each child and each fuse's shape has to have a place to be drawn.
Any index or sum that isn't proved safe is checked too. No test has set one of these off.

## Limits

- Parents and scenery may move during a pause.
- On a screen smaller than 390 by 844, Sunday's signs and marks can be under 11 pixels. The game's
  title may be cut short to make room.
- A passing child may cover part of a sign, and a notice may cover buttons until it's dismissed.
- Saved scores that can't be read start afresh, with no message.
- A slow phone may take over a second to open a town. In Chromium on a computer, a new Winter Sunday
  took about a quarter of a second.
- A link's day and season must be in lowercase.
- A hand-made link with a very long town number can push the help button partly off a touch screen
  that's about 765 pixels wide.

## The code

    stet prove             # proves the claims
    stet test              # runs the tests, some of them in Chromium
    stet test --scripts    # also runs test/, and needs Python 3.11 or later
    stet release           # writes the site to site/dist

In site/src, rules/ has an evening's rules, whose time passes in ticks, 50 to the second. town/
generates a town, plays the lamplighter's round, times the suppers and reads links. Those two and
best_scores.stet have no vars or views, and hold nearly all the claims. game.stet holds the state
and the clock, progress.stet saves the scores, and touch.stet counts the taps that a browser sends
no click for. picture/ draws the SVG, and panels/ has the rest of the page.

A test is in the .tests file that's named for its subject, and playing.tests has the helpers that
the page tests share. The scripts in test/ check what a page test can't, such as pixels, motion,
gestures and font sizes, and share test/support/.

The page uses Stet's look, icons, dialog, tabs, toasts, tooltips and shortcuts. It leaves out
extra/zoomable, since the player has to see the whole town at once, and two quick taps on a lamp
mustn't zoom. On a tall screen the town is turned upright instead. It leaves out extra/gestures too,
which hears a tap only from a lone finger, and takes zooming away from the browser.
