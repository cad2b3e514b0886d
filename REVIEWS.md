# Reviews

## 2027-01-09, at 141917a

One small bug was found.

### Bug: Grow another can give the tower that's already on show

- **Input:** open `?height=1&waterfalls=1&ornament=0`, and keep pressing *Grow another*.
- **Right answer:** another tower each time. README.md says "Grow another always gives another
  tower", and TICKET.md asks for that too.
- **What it did:** 15 of 100 presses in Chromium drew the same tower again, stroke for stroke, with
  only a new title and backdrop. One went from `distant foxes` to `gilded owls`. To see that with no
  luck, open the address with each of those seeds.
- **How far it goes:** at that setting the 576 names have 16 routes between them. With two storeys
  that are both waterfalls, about one pair of names in 55 has the same routes. With the opening
  dials, none has. An owner who counts a new sky as another tower can let this go.

### For the owner to decide

- **One title can stand for two towers.** `?seed=Ada` isn't the tower that typing `Ada` grows, as
  README.md says. Typing one space at the end of its field replaces that tower, and neither Undo nor
  Back restores it. Only the old link does. The page explains none of this.
- **Some printed names don't bring their tower back.** `straße` and `Işık` are known limits, and
  both were seen. Two more aren't in README.md: `élan` grows another tower if its accent is pasted
  as a separate character, and a seed does if it has a zero-width space.
- **A print doesn't give its ornament settings,** so its name and caption alone may bring back the
  walls with other ornaments.
- **Two staircases' red lines can run together in the side view.** `?seed=borrowed+comets` has three
  gaps, and two of them look like one long line. This happens to a few of the 576 names. README.md
  only promises to keep a waterfall's line apart.
- **The field's 32 letters are 16 in some alphabets,** such as Adlam, and in emoji. An address takes
  32, and 32 emoji make a title that's wider than the paper, as README.md says.

### What was tried

- **Growing, outside the browser.** All 576 names at all 83 settings of height, paradoxes and
  waterfalls, with every ornament. Each search ended, and nothing panicked, went underground, ran
  through other masonry or stood apart. The 17 tests that take just a design passed on 2,500 more
  designs each, including the one for the five tiles at a joint, which the proof leaves out.
- **The built page, in Chromium.** 600 random actions with motion on, checking the list of storeys
  and the side view's gaps against the dials after each. The sliders by mouse, keys and touch,
  dragging, zooming, climbers in doorways, and a phone both ways up.
- **Addresses and typing.** 27 odd addresses, 20 odd seeds typed and then reloaded, and Back and
  Forward after bursts of changes. The address bar lags after 120 quick keys, and a reload at that
  instant once brought back an earlier seed.
- **Saving.** Twice in a row, while turned, zoomed and traced, and with markup in the seed. The
  files were well formed.
- **The claims.** A copy still passed `stet prove` with three slips in it: typing ignored what was
  typed, a tower had no ornaments, and the columns were sorted for a viewer on the wrong side.
