# The Impossible Tower

A web page that engraves a tower of stairs and arches, which joins up perfectly on paper and could
never be built. It's written in Stet, whose pages are experimental and have been tried mostly in
Chromium. This one has been tried only there.

    stet run --watch    # serves it at http://127.0.0.1:8080, and needs Node 22.15 or later
    stet prove
    stet test           # some of the tests need Chromium
    stet test --scripts # also tries the built page, in the chromium on PATH or at CHROME_PATH

## Using it

- **Type any seed,** or press *Grow another*, which keeps the dials and returns to the front. Back
  returns to the tower before. Capitals and extra spaces make no difference to what you type, so the
  name on a print brings its tower back, once the dials are as they were.
- **Set the dials** for height, paradoxes, waterfalls and ornament. A paradox takes up a whole
  storey, and is an endless staircase or an endless waterfall, so the first three dials push each
  other along. The waterfalls are the highest of the paradoxes.
- **Give away the trick** turns the engraving until its joints come apart. So does the slider, or
  dragging with a mouse. The small side view shows the gaps all the time.
- **Pick a storey** to trace its route, count its steps and ring its false joint. You can also
  outline the ornaments that were left out.
- **Save it** as an SVG file, or copy a link. The address holds the whole design.

One button rests the climbers, the water and the wheels. They start at rest if the device asks for
less motion.

## The trick

The tower is a real arrangement in space, seen from the direction (1, 1, 1). A move of the same
amount along all three axes leaves no trace in that view. So a walkway that ends six units east,
six south and six up from its start seems to close, though it has climbed 18 steps. Each storey is
found by proposing many such routes, and keeping the best of those that pass the rules.

A waterfall is the same trick run backward. Its channel is level, but the false joint in it leads
to an end that's nearer the eye, and so higher. From there the water really falls, past a mill
wheel and into the start of its own channel.

## The rules

The proofs are about the tower's plan on the grid. That the picture follows the plan is only tested.
So is that a tower finishes growing: the proofs say nothing about a search that never ends, or that
panics.

**Ends are joined only when their projected positions match exactly and their directions agree.**
It's proved that two ends can be joined just when they're on one line of sight and have the same
heading (`grid.stet`). It's proved that in every route each tile meets the next in space, the last
is joined to the first by that rule, and no such route is refused (`circuit.stet`). Tests check
that the camera agrees with the grid, and that the two tiles are seen to meet in the picture.

**Every advertised endless staircase is a closed route with more steps up than down.** It's proved
that a route counts as endless just when it has more steps up than down, that it has a false joint
just when the two counts differ, and that the joint's drop is the difference (`circuit.stet`). It's
proved that a tower has as many storeys, endless staircases and waterfalls as its design asks for,
and that its other storeys have no false joint (`tower.stet`). Tests check that the caption, the
list of storeys and the steps that are drawn say the same. The claims would allow stairs on a
landing, which wouldn't be drawn, or a cut end that faces the viewer. Only tests rule those out.

**Water never runs uphill.** A waterfall is a route like any other, so its ends are joined by the
same proved rule. It's proved that a route counts as a waterfall just when it's level but for one
fall, of 18 steps or more, that isn't at the joint. It's proved that no tile of such a route ends
higher than it starts, and that the route has a false joint (`circuit.stet`). It's only tested that
the water is drawn level, that the fall is drawn straight down into its basin, and that the ripples
run toward the lip and cross the joint in step. Falls are of 18 steps, or sometimes 36 on the top
storey.

**Waterfalls take the highest of the false storeys.** It's proved that no endless staircase is above
a waterfall (`growth.stet`). It's only tested that the same storeys are false as with the dial at 0,
and that the walls below the lowest waterfall are the same.

**A fall touches nothing but its wheel, and both are in view.** This is only tested, on the finished
picture: the lip, the fall and the wheel's rim from the front, and the fall above its wheel in the
side view. A place where an ornament would stand in front of a fall or a wheel isn't used, and isn't
counted among those left out. No ornament stands in the water: a pavilion stands on the channel's
sides, and a channel has no lamp posts.

**Ornaments that would hide a false joint are left out.** This rule and the next are about the view
from the front, and judge each thing by a box round it. They keep a space clear at each joint: half
a tile each way from either end, one unit below it and two above. It's proved that no ornament that
a tower keeps has its box in front of that space, and that the check turns an ornament down only if
its box is (`sight.stet`, `tower.stet`). It's only tested that a tower gets the ornaments that the
dials ask for, or any at all. So is that everything is drawn inside its box, that just the kept
ornaments are drawn, and that a climber fits the clear space.

**Masonry, wheels and falling water don't hide a false joint either.** It's proved that no pier,
corbel, fall, wheel or tile, on any storey, has its box in front of that space (`unhidden.stet`,
`tower.stet`). The proof leaves out the five tiles that make up the joint itself, and a test checks
that they leave its seam in view. It's only tested that no masonry runs through other masonry.

**What's in front covers what's behind.** The picture is painted one column of the grid at a time.
It's proved that, given which side the viewer is on, a column is sorted after any that it could
cover (`depth.stet`). Working out that side is only tested, and so are the order within a column and
that nothing is missing. Those tests compare the picture with a slow model that follows rays. Round
things such as domes are compared with the flat faces of other solids, but not with each other.
Railings aren't compared at all. Tests also check that nearer climbers are printed over farther
ones, that the island stays below the horizon as it turns, and that the inks in plate.css are
opaque.

**Stone hides the climbers who are behind it.** This is only tested. Their masks are compared with
rays from seven sides, and test/masks.mjs checks the pixels of the built page. A figure is flat and
keeps one mask for a whole tile, so near a tile's edge, stone within a unit and a half of it may
come out on the wrong side. A climber is never hidden by the tile underfoot or the two that it
meets, even across a joint that's just ajar. What ornaments hide is tested on examples.

**Whatever is in front of moving water or a wheel hides it.** This is only tested. Their masks are
compared with rays from seven sides, and test/water.mjs checks that nothing else moves on the built
page, that nothing moves at rest, and that a saved file has its falls and wheels.

**Every count on a traced storey can be read, and they add up to what the list says.** Each is a disc
on a short stem, which ends on its own stairs or fall. It's proved that, from any side, the discs are
laid out apart from each other, inside the border and off the middle of the joint's ring
(`counts.stet`). That would hold with no discs at all, and it takes the code's own measure of
distance on trust. Tests measure them again. It's only tested that a place is always found, that the
counts add up, that each stem is short and ends where it should, and that the discs are printed in
their places, over all else.

**In a high-contrast theme, the picked storey can be read, and still looks picked.** This is only
tested. test/contrast.mjs photographs the built page in Chromium's dark and light themes, and asks
for a contrast of 4.5 to 1 in every word beside the print.

**A link always grows the same tower.** This is only tested. `links.tests` records the walls and
ornaments of about 250 designs from before there were waterfalls, and of 60 with them. `plate.tests`
checks that the page engraves the design in its address, with the same defaults. So a change to the
search, or to Stet's random numbers, fails a test unless it spares all of those towers. The
drawing's style and the backdrop aren't pinned. test/copy_link.mjs checks that a copied link keeps
up with quick changes, and that a refusal to copy is reported.

**A saved file holds the tower that was on show when Save was pressed, under that tower's name.**
This is only tested. The file is made at once and is fully inked, and during a turn it shows the view
where that would end. Tests compare it with the tower's engraving, stroke for stroke, after each of
eight things that might be done next.

**A tower has no more paradoxes than storeys, and no more waterfalls than paradoxes.** It's proved
that those three dials push each other no farther than they must, and that a number in an address
goes to the nearest that fits (`design.stet`). So `?height=2&paradoxes=5` has two paradoxes. Reading
the address is only tested: a setting that isn't a 64-bit whole number gets its default, except that
`waterfalls` may be any finite number, and is rounded.

**Typing two seeds that have the same plain form grows the same tower.** A seed's plain form is in
lower case, in any alphabet, with its accents composed (Unicode's NFC), no spaces at its ends and one
between its words. Tabs, no-break spaces and the like are spaces too. Typing puts the plain form in
the address. An address itself is read as it's spelled, since links have to keep their towers. It's
proved that spellings with the same composed form have one plain form (`names.stet`), that two such
seeds give the same design, and that typing moves no dial (`design.stet`). That would hold even if
every seed gave the same tower. It's only tested that the plain form is worked out rightly, and that
you get that form's own tower and sky.

**The Seed field never changes under someone's fingers.** The field, the caption and the saved
file's name go by the seed as it was typed. After a reload, they go by the address. It's proved that
the text chosen for the field is just what was typed, and that it's never left over from some other
seed (`design.stet`). That the field shows this text is only tested, and test/typing.mjs checks the
cursor on the built page.

**Grow another always gives other walls than those on show.** A new title, sky or set of ornaments
isn't enough. On every press, it passes over each of its 576 names whose routes would be drawn in the
same places from the front. That this tells towers apart is only tested, against their drawings: on
every name at four low settings, where many share their walls, and on generated designs.

**Every walkway has its railings, and the side view shows the whole tower's masonry.** This is only
tested: a handrail runs unbroken along each side of every walkway, and each red line runs from the
cut end of a route to its start. A waterfall's line keeps apart from the others. Railings aren't
ornaments, and run over the joints.

Indexes and sums that the compiler can't prove safe are checked as the page runs, and a slip there
is a panic. So is that each part stands in a column whose middle is on even numbers.

## Limits

- **Ornaments are judged by their boxes,** so about three in ten of those that are left out would
  have covered nothing.
- **Doorways aren't exact.** A climber who's passing through one can be clipped for a moment by a
  post that's just behind them, and the end of a rail can show through a post.
- **Very wide titles aren't squeezed.** A title has two sizes, chosen by its count of letters. 32 Ws
  fit, but an address with 32 emoji runs off the paper.
- **Where capitals lose something, the plain form decides.** `straße` is printed as STRASSE, and
  typing that grows the tower of `strasse`. Turkish `ı` is printed as I, which comes back as `i`.
  `İ` is two letters in lower case, and only the first 32 of a plain form count.
- **Invisible characters count in a seed, and straight and curly apostrophes differ.** So `it's` and
  `it’s` grow different towers.
- **The field takes only 16 emoji,** since each counts as two of its 32 letters. An accent that's
  pasted as a separate character counts as one.
- **An address with capitals, doubled spaces or a separate accent in its seed keeps the tower that it
  always had.** So `?seed=Ada`, from an old link or written by hand, isn't the tower that typing `Ada`
  grows, though it has the same title. The dials and *Copy link* keep that tower, until a seed is
  typed.
- **A caption doesn't give the ornament settings,** so a print alone may bring back its walls with
  other ornaments.
- **Two staircases' red lines can look like one in the side view,** as at `?seed=borrowed+comets`.
- **Back keeps the turn.** Unlike *Grow another*, it doesn't return to the front.
- **The browser's Print gives the whole page,** so print the saved file.

## The code

It's all in site/src, apart from the scripts in test/.

| | |
|-|-|
| The rules | `grid`, `circuit`, `sight`, `depth`, `structure`, `unhidden`, `tower` |
| Growing a tower | `design`, `names`, `routes`, `growth`, `ornaments`, `another` |
| Modeling it | `shapes`, `walkways`, `piers`, `railings`, `channels`, `mills`, `carvings`, `terrace`, `scene` |
| Drawing it | `camera`, `engraver`, `scenery`, `climbers`, `currents`, `counts`, `keepsake` |
| The page's state | `app`, `studio`, `stroll`, `turntable` |
| Its other views | `plate`, `hatching`, `figures`, `waters`, `annotations`, `side_view`, `dials`, `ledger`, `sharing` |

The page uses Stet's look, icons, toasts and extra/zoomable. It leaves out extra/data_table, since
the list of storeys is a few toggle buttons in the tower's own order, with nothing to sort or filter.
