# Home by Lamplight

A game in a web page. It's dusk, parents are calling from their doorsteps, and the children will
walk only toward the brightest lamp that they can see. Tap streetlamps on and off to lead each child
past their own door before supper goes cold, without blowing a fuse.

There's a week of seven evenings, each harder than the last, and Monday points out every tap. Press
the day's name to choose another, to generate a new town, or to copy a link to this one. The clock
waits for your first tap. If you're stuck, the eye button shows how the old lamplighter does it.
Best scores for the week are kept in your browser. The arrow keys and Space work too, and `?` lists
the other keys.

It's written in Stet, whose pages are experimental. It has been tried only in Chromium.

    stet run --watch    # serves it, and needs Node 22.15 or later
    stet prove          # proves the claims
    stet test           # runs the tests, some of them in Chromium
    stet release        # writes the site to site/dist

## The rules

- **A child heads for the brightest visible lamp, and stays put in a tie** or in the dark. They see
  to both ends of their street, and down both streets at a crossing. Distance makes no difference.
  The lamp overhead counts, and so does a tie between two lamps that lie the same way.
- **A child always goes in on reaching home.** From Thursday on, some are faster than others.
- **A lamp warms up** by one level each half second, to 3, or 5 if it's a grand one. It goes cold as
  soon as it's put out.
- **A fuse blows exactly when its circuit has more lamps lit than its printed number allows.** A
  lamp counts from the moment that it's switched on. The whole circuit goes out, and can't be lit
  for five seconds.
- **The score** counts the children who came in while their supper was warm. The evening ends when
  everyone is in, or ten seconds after the longest supper's time is up.

## What's proved

These hold for any streets, lamps and children. The claims are in site/src/rules.

- Whenever a child who's out is due a pace, and one shining lamp in sight is brighter than all the
  others, they take one pace nearer to it, unless they're already under it. Otherwise they stay put.
- A child moves at most one pace at a time, and only within a street. Once they're at their door,
  they never move again and their supper stops cooling.
- A tap blows its lamp's fuse if and only if the circuit has power and would go over its number.
  It changes no other fuse, and no other lamp except those of a circuit that it blows.
- No circuit ever has more lamps lit than its number, and a blown one has none.
- Time alone never blows a fuse, switches a lamp or dims one. A lamp that's just been switched on
  gives no light, and it gains at most one level at a time.
- The score is the number of children who are home with warmth left in their supper, and it never
  falls as time passes.

## What's only tested

- The shape of a street, and so just what counts as being in sight, and that children keep to the
  middle of the road, where the doors are.
- The timings: walking speeds, warming up, mending a fuse and nightfall.
- That a generated town is connected and properly wired, and that every supper in it can be had
  warm. The lamplighter plays each town by the real rules, at under two taps a second, and the
  suppers are timed from his round. The tests replay his taps in generated towns.
- That Monday's hints get everyone home from any muddle.
- All of the page: what it draws, its controls, pausing, saved scores, links and small screens.
  Tests run the code for the sounds, but nothing checks how they sound.

## The code

In site/src, rules/ has the rules and town/ generates and solves neighborhoods. Neither has vars or
views. game.stet holds the state and the clock, picture/ draws the SVG, and panels/ has the rest.

The page uses Stet's look, icons, dialog, toasts, tooltips and shortcuts. It leaves out
extra/zoomable, since the player has to see the whole town at once, and two quick taps on a lamp
mustn't zoom. On a tall screen the town is turned upright instead.
