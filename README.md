# The Impossible Tower

A web page that engraves a tower of stairs and arches, which joins up perfectly on paper and could
never be built. It's written in Stet, whose pages are experimental and have been tried mostly in
Chromium. This one has been tried only there.

    stet run --watch    # serves it at http://127.0.0.1:8080, and needs Node 22.15 or later
    stet prove
    stet test           # some of the tests need Chromium

## Using it

- **Type any seed,** or press *Grow another*. Back returns to the tower before.
- **Set the dials** for height, paradoxes and ornament. A paradox is an endless staircase, and
  takes up a whole storey, so those two dials push each other along.
- **Give away the trick** turns the engraving until its joints come apart. So does the slider, or
  dragging with a mouse. The small side view shows the gaps all the time.
- **Pick a storey** to trace its route, count its steps and ring its false joint. You can also
  outline the ornaments that were left out.
- **Save it** as an SVG file, or copy a link. The address holds the whole design.

The climbers start at rest if the device asks for less motion.

## The trick

The tower is a real arrangement in space, seen from the direction (1, 1, 1). A move of the same
amount along all three axes leaves no trace in that view. So a walkway that ends six units east,
six south and six up from its start seems to close, though it has climbed 18 steps. Each storey is
found by proposing many such routes, and keeping the best of those that pass the rules.

## The rules

The proofs are about the grid's whole numbers, and hold for calls that return. What's drawn from
those numbers is only tested.

**Ends are joined only when their projected positions match exactly and their directions agree.**
It's proved that two ends can be joined just when they're on one line of sight and have the same
heading (`grid.stet`). It's proved that in every route each tile meets the next in space, the last
is joined to the first by that rule, and no such route is refused (`circuit.stet`). Tests check
that the camera agrees with the grid, and that the two tiles are seen to meet in the picture.

**Every advertised endless staircase is a closed route with more steps up than down.** It's proved
that a route counts as endless just when it has more steps up than down, that it has a false joint
just when the two counts differ, and that the joint's drop is the difference (`circuit.stet`,
`tower.stet`). Tests check that the caption, the list of storeys and the steps that are drawn say
the same. That a tower has as many paradoxes as were asked for, and that the search for one ends,
is only tested.

**Ornaments that would hide a false joint are left out.** Each ornament has a box round it. It's
proved that no tower keeps an ornament whose box is in front of the space round a false joint, and
that `Tower.adorned` leaves out no others (`tower.stet`). It's also proved that no line from the
eye to the seam then passes through that box (`sight.stet`). That ornaments are drawn inside their
boxes is only tested, and so is that a box which is said to be in front really is. A box is larger
than its ornament, so one that only comes close is left out too. The rule is about the view from
the front. Railings aren't ornaments, and run over the joints.
Masonry is kept from hiding a joint by a check on each new storey, which is tested and not proved.

**What's in front covers what's behind.** It's proved that whatever is in front of something in
another column of the grid belongs to a column that's sorted later (`depth.stet`). The order within
a column is tested against a slow model that follows rays, for flat faces but not for round things
such as domes. What covers a climber is tested on examples.

## The code

It's all in site/src.

| | |
|-|-|
| The rules | `grid`, `circuit`, `sight`, `depth`, `structure`, `tower` |
| Growing a tower | `design`, `names`, `routes`, `growth`, `ornaments` |
| Modeling it | `shapes`, `walkways`, `piers`, `railings`, `carvings`, `terrace`, `scene` |
| Drawing it | `camera`, `engraver`, `scenery`, `climbers`, `keepsake` |
| The page's state | `app`, `studio`, `stroll`, `turntable` |
| Its other views | `plate`, `hatching`, `figures`, `annotations`, `side_view`, `dials`, `ledger`, `sharing` |

The page uses Stet's look, icons, toasts and extra/zoomable. It leaves out extra/data_table, since
the list of storeys is a few toggle buttons in the tower's own order, with nothing to sort or filter.
