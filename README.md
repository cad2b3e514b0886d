# The Impossible Tower

This is a web page for admirers of optical illusions. From a word and a few dials, it engraves a
tower of stairs and arches that joins up perfectly on paper and could never be built. You can turn
the tower to see the trick, and save it as an SVG file.

It's written in Stet, whose pages are experimental. This one has been tried only in Chromium.

## Grow and save a tower

Start the page with this command, which needs Node 22.15 or later:

    stet run --watch

1. Open <http://127.0.0.1:8080/?height=4&paradoxes=2&waterfalls=1>.
2. Type `ada` in the Seed field. The print is now The Tower of Ada, and its caption says "4 storeys,
   with 1 endless staircase and 1 endless waterfall".
3. Press *Save as SVG*. Your browser downloads tower-of-ada.svg.

There's more to try:

- *Grow another* picks a new seed, keeps the dials and returns to the front. Back returns to the
  tower before.
- *Give away the trick* turns the engraving until its joints come apart. So does the slider, or
  dragging with a mouse. The small side view shows the gaps all the time.
- Pick a storey to trace its route, count its steps and ring its false joint. You can also outline
  the ornaments that were left out.
- One button rests the climbers, the water and the wheels. They start at rest if the device asks for
  less motion.

### The address

The address holds the whole design, so *Copy link* gives someone else the same tower.

| Setting | What it chooses | Values | Default |
|-|-|-|-|
| `seed` | The tower's name, which it grows from | Any text, of which 32 letters count | `restless pilgrims` |
| `height` | How many storeys there are | 1 to 6 | 3 |
| `paradoxes` | How many of the storeys are false | 0 to `height` | 3 |
| `waterfalls` | How many of the paradoxes are waterfalls, and not staircases | 0 to `paradoxes` | 0 |
| `ornament` | How much ornament there is | 0 to 10 | 7 |
| `without` | The kinds of ornament to do without | Any of `domes`, `banners`, `lanterns`, `statues` and `trees`, with hyphens between them, as in `domes-trees` | None |

A number that's out of range goes to the nearest that fits, so `?height=2&paradoxes=5` has two
paradoxes. One that isn't a 64-bit whole number gets its default, except that `waterfalls` may be
any finite number, and is rounded.

## The trick

The tower is a real arrangement in space, seen from the direction (1, 1, 1). A move of the same
amount along all three axes leaves no trace in that view. So a walkway that ends six units east, six
south and six up from its start seems to close, though it has climbed 18 steps. The place where it
seems to close is a *false joint*. Each storey is found by proposing many such routes, and keeping
the best of those that pass the rules.

A waterfall is the same trick run backward. Its channel is level, but the false joint in it leads
to an end that's nearer the eye, and so higher. From there the water really falls, past a mill
wheel and into the start of its own channel.

## Rules that are proved

Each rule here says what's proved of it, and what's only tested. The proofs are about the tower's
plan on the grid, and it's only tested that the picture follows the plan. They say nothing about a
search that never ends, or that panics, so it's also only tested that a tower finishes growing.

**Ends are joined only when their projected positions match exactly and their directions agree.**

- *Proved:* Two ends can be joined just when they're on one line of sight and have the same heading
  (`grid.stet`). In every staircase, waterfall or honest route, each tile meets the next in space,
  and the last is joined to the first by that rule. No such route is refused (`circuit.stet`).
- *Only tested:* The camera agrees with the grid, and the two tiles are seen to meet in the picture
  (`camera.tests`, `scene.tests`).

**Every advertised endless staircase is a closed route with more steps up than down.**

- *Proved:* A route counts as endless just when it has more steps up than down. It has a false joint
  just when the two counts differ, and the joint's drop is the difference (`circuit.stet`).
- *Only tested:* The caption, the list of storeys and the steps that are drawn say the same. No
  landing has stairs, which wouldn't be drawn, and no cut end faces the viewer (`dials.tests`,
  `counts.tests`, `walkways.tests`, `routes.tests`).

**Water never runs uphill.**

- *Proved:* A route counts as a waterfall just when it's level but for one fall, of 18 steps or
  more, that isn't at the joint. No tile of such a route ends higher than it starts, and the route
  has a false joint (`circuit.stet`).
- *Only tested:* The water is drawn level, and the fall straight down into its basin. The ripples
  run toward the lip, and cross the joint in step. Falls are of 18 steps, or sometimes 36 on the top
  storey (`channels.tests`, `mills.tests`, `currents.tests`, `growth.tests`).

**A tower has what the dials ask for, and its waterfalls are the highest of its paradoxes.** A
paradox takes up a whole storey, so there are no more paradoxes than storeys, and no more waterfalls
than paradoxes.

- *Proved:* Those three dials push each other no farther than they must, and a number from an
  address goes to the nearest that fits (`design.stet`). A tower has as many storeys, endless
  staircases and waterfalls as its design asks for, and its other storeys have no false joint. No
  endless staircase is above a waterfall (`tower.stet`, `paradoxes.stet`).
- *Only tested:* The address is read rightly. The same storeys are false as with no waterfalls, and
  the walls below the lowest waterfall are the same. A tower gets ornaments at all, and they are
  those that the dials ask for (`addresses.tests`, `dials.tests`, `growth.tests`, `tower.tests`).

**No ornament, masonry, wheel or falling water hides a false joint.** An ornament that would is left
out. This is about the view from the front, and judges each thing by a box round it. The space
that's kept clear is half a tile each way from either end, one unit below it and two above. Railings
aren't ornaments, and run over the joints.

- *Proved:* No ornament that a tower keeps has its box in front of that space, and the check turns
  one down only if its box is (`sight.stet`, `tower.stet`). No pier, corbel, fall, wheel or tile on
  any storey has its box there either, apart from the five tiles that make up the joint itself
  (`unhidden.stet`).
- *Only tested:* Those five tiles leave the seam in view. Everything is drawn inside its box, just
  the kept ornaments are drawn, and a climber fits the clear space (`scene.tests`, `figures.tests`).

**What's in front covers what's behind.** The picture is painted one column of the grid at a time.

- *Proved:* Given which side the viewer is on, a column is sorted after any that it could cover
  (`depth.stet`).
- *Only tested:* That side is worked out rightly, each column is painted in order, and nothing is
  missing. `scene.tests` compares the picture with a slow model that follows rays. It compares round
  things such as domes with flat faces but not with each other, and it doesn't compare railings.
  Nearer climbers are printed over farther ones, the island stays below the horizon as it turns, and
  the inks are opaque (`figures.tests`, `plate.tests`, `inks.tests`).

**Every count on a traced storey can be read, and they add up to what the list says.** Each is a
disc on a short stem, which ends on its own stairs or fall.

- *Proved:* From any side, the discs are laid out apart from each other, inside the border and off
  the middle of the joint's ring (`counts.stet`). That would hold with no discs at all, and it takes
  the code's own measure of distance on trust.
- *Only tested:* They're as far apart by the tests' own measure, and a place is always found. The
  counts add up, each stem is short and ends where it should, and the discs are printed in their
  places, over all else (`counts.tests`).

**Seeds with the same plain form grow the same tower, and the Seed field never changes under your
fingers.** So the name on a print brings its tower back, once the dials are as they were. A plain
form is in lower case, in any alphabet, with its accents composed (Unicode's NFC), no spaces at its
ends and one between its words. Tabs, no-break spaces and the like are spaces too. Typing puts the
plain form in the address. The field, the caption and the saved file's name go by the seed as it was
typed, and after a reload by the address.

- *Proved:* Spellings with the same composed form have one plain form (`names.stet`). Typing two
  seeds with one plain form gives the same design, and moves no dial. That would hold even if every
  seed gave the same tower. The text that's chosen for the field is just what was typed, and is
  never left over from another seed (`design.stet`).
- *Only tested:* The plain form is worked out rightly, and you get that form's own tower and sky.
  The field shows the chosen text, and its cursor stays put (`names.tests`, `seeds.tests`,
  test/typing.mjs).

## Rules that are only tested

**A link always grows the same tower.** `links.tests` records the walls and ornaments of about 250
designs without waterfalls, and of 60 with them. So a change to the search, or to Stet's random
numbers, fails a test unless it spares all of those towers. The drawing's style and the backdrop
aren't pinned. `addresses.tests` checks that the page engraves the design in its address, with the
same defaults. test/copy_link.mjs checks that a copied link keeps up with quick changes, and that a
refusal to copy is reported.

**A saved file holds the tower that was on show when Save was pressed, under that tower's name.**
The file is made at once and is fully inked, and during a turn it shows the view where that would
end. `saving.tests` compares it with the engraving, stroke for stroke, after each of eight things
that might be done next. test/water.mjs checks that it has its falls and wheels.

**Grow another always gives other walls than those on show.** A new title, sky or set of ornaments
isn't enough. It passes over each of its 576 names whose routes would be drawn in the same places
from the front. `another.tests` checks that against the drawings, on every name at four low
settings, where many share their walls, and on generated designs. The name on show is passed over
too, even if a link spelled it with capitals and so gave it other walls.

**A fall touches nothing but its wheel, and both are in view.** The lip, the fall and the wheel's
rim can be seen from the front, and the fall above its wheel in the side view. A place where an
ornament would stand in front of a fall or a wheel isn't used, and isn't counted among those left
out. No ornament stands in the water: a pavilion stands on the channel's sides, and a channel has no
lamp posts (`scene.tests`, `side_view.tests`, `growth.tests`).

**Whatever is in front of a climber, moving water or a wheel hides it.** A climber is never hidden
by the tile underfoot or the two that it meets, even across a joint that's just ajar. The masks are
compared with rays from seven sides, and what ornaments hide is tested on examples
(`climbers.tests`, `currents.tests`, `figures.tests`, `waters.tests`). On the built page,
test/masks.mjs checks the climbers' pixels. test/water.mjs checks that only the water and the wheels
move, and nothing at rest.

**No masonry runs through other masonry, and every walkway has its railings.** A handrail runs
unbroken along each side (`growth.tests`, `scene.tests`).

**The side view shows the whole tower's masonry.** Each red line runs from the cut end of a route to
its start, and a waterfall's line keeps apart from the others (`side_view.tests`).

**In a high-contrast theme, the picked storey can be read, and still looks picked.**
test/contrast.mjs photographs the built page in Chromium's dark and light themes, and asks for a
contrast of 4.5 to 1 in every word beside the print.

## Checks that are made as the page runs

The page checks each index and sum that the compiler can't prove safe, and that each part stands in
a column whose middle is on even numbers. A slip there is a panic.

## Limits

These are in the picture:

- **Ornaments are judged by their boxes,** so about three in ten of those that are left out would
  have covered nothing.
- **The outline of a left-out ornament can run off the top of the paper,** as on the opening tower.
- **A climber's mask isn't exact.** A figure is flat and keeps one mask for a whole tile, so near a
  tile's edge, stone within a unit and a half may come out on the wrong side. In a doorway, a
  climber can be clipped for a moment by a post that's just behind them.
- **The end of a rail can show through a doorway's post.**
- **A count can jump to another side of its stairs during a turn.**
- **Two staircases' red lines can look like one in the side view,** as at `?seed=borrowed+comets`.
- **Very wide titles aren't squeezed.** A title has two sizes, chosen by its count of letters. 32 Ws
  fit, but an address with 32 emoji runs off the paper.

These are in seeds:

- **An address is read as it's spelled,** since links have to keep their towers. So one with
  capitals, doubled spaces or a separate accent, such as `?seed=Ada`, isn't the tower that typing
  its seed grows, though it has the same title. The dials and *Copy link* keep that tower, until a
  seed is typed.
- **Where capitals lose something, the plain form decides.** `straße` is printed as STRASSE, and
  typing that grows the tower of `strasse`. Turkish `ı` is printed as I, which comes back as `i`.
  `İ` is two letters in lower case, and only the first 32 of a plain form count.
- **Invisible characters count in a seed, and straight and curly apostrophes differ.** So `it's` and
  `it’s` grow different towers.
- **The field takes only 16 emoji,** since each counts as two of its 32 letters. An accent that's
  pasted as a separate character counts as one.

These are in keeping a tower, and going back to one:

- **A file's name keeps only ASCII letters and digits,** so `élan` is saved as tower-of-lan.svg.
  With none of those, it's tower.svg.
- **A caption doesn't give the ornament settings,** so a print alone may bring back its walls with
  other ornaments.
- **The browser's Print gives the whole page,** so print the saved file.
- **Back keeps the turn.** Unlike *Grow another*, it doesn't return to the front.

## The code

    stet prove          # proves the claims
    stet test           # runs the tests, some of which need Chromium
    stet test --scripts # also tries the built page, in the chromium on PATH or at CHROME_PATH

It's all in site/src, apart from the scripts in test/.

| Job | Modules |
|-|-|
| The rules | `grid`, `circuit`, `paradoxes`, `sight`, `side_sight`, `depth`, `structure`, `unhidden`, `tower` |
| Choosing a design | `design`, `names`, `another` |
| Growing its tower | `growth`, `kinds`, `routes`, `building_site`, `supports`, `scoring`, `ornaments` |
| Modeling it | `shapes`, `walkways`, `piers`, `railings`, `channels`, `mills`, `carvings`, `terrace`, `scene` |
| Drawing it | `camera`, `paper`, `engraver`, `scenery`, `climbers`, `currents`, `counts`, `keepsake` |
| The page's state | `app`, `studio`, `motion`, `turntable` |
| Its other views | `plate`, `marks`, `hatching`, `figures`, `waters`, `annotations`, `side_view`, `dials`, `ledger`, `sharing` |

Most files of tests are named for their modules, so turning is in `turntable.tests` and tracing in
`annotations.tests`. The rules above name the rest. Tests work the page by the helpers in
`browsing.tests`, and read drawings back by those in `helpers.tests`.

The page uses Stet's look, icons, toasts and extra/zoomable. It leaves out extra/data_table, since
the list of storeys is a few toggle buttons in the tower's own order, with nothing to sort or
filter.
