# Reviews

## 2027-01-09, at 141917a

One small bug was found.

### Bug: Grow another can give the tower that's already on show

- **Input:** open `?height=1&waterfalls=1&ornament=0`, and keep pressing *Grow another*.
- **Right answer:** another tower each time. README.md says "Grow another always gives another
  tower", and TICKET.md asks for that too.
- **What it did:** 15 of 100 presses in Chromium drew the same tower again, stroke for stroke, with
  only a new title and backdrop. One went from `distant foxes` to `gilded owls`. To see that with no
  luck, open the address with each of those seeds.
- **How far it goes:** at that setting the 576 names have 16 routes between them. With two storeys
  that are both waterfalls, about one pair of names in 55 has the same routes. With the opening
  dials, none has. An owner who counts a new sky as another tower can let this go.

### For the owner to decide

- **One title can stand for two towers.** `?seed=Ada` isn't the tower that typing `Ada` grows, as
  README.md says. Typing one space at the end of its field replaces that tower, and neither Undo nor
  Back restores it. Only the old link does. The page explains none of this.
- **Some printed names don't bring their tower back.** `straße` and `Işık` are known limits, and
  both were seen. Two more aren't in README.md: `élan` grows another tower if its accent is pasted
  as a separate character, and a seed does if it has a zero-width space.
- **A print doesn't give its ornament settings,** so its name and caption alone may bring back the
  walls with other ornaments.
- **Two staircases' red lines can run together in the side view.** `?seed=borrowed+comets` has three
  gaps, and two of them look like one long line. This happens to a few of the 576 names. README.md
  only promises to keep a waterfall's line apart.
- **The field's 32 letters are 16 in some alphabets,** such as Adlam, and in emoji. An address takes
  32, and 32 emoji make a title that's wider than the paper, as README.md says.

### What was tried

- **Growing, outside the browser.** All 576 names at all 83 settings of height, paradoxes and
  waterfalls, with every ornament. Each search ended, and nothing panicked, went underground, ran
  through other masonry or stood apart. The 17 tests that take just a design passed on 2,500 more
  designs each, including the one for the five tiles at a joint, which the proof leaves out.
- **The built page, in Chromium.** 600 random actions with motion on, checking the list of storeys
  and the side view's gaps against the dials after each. The sliders by mouse, keys and touch,
  dragging, zooming, climbers in doorways, and a phone both ways up.
- **Addresses and typing.** 27 odd addresses, 20 odd seeds typed and then reloaded, and Back and
  Forward after bursts of changes. The address bar lags after 120 quick keys, and a reload at that
  instant once brought back an earlier seed.
- **Saving.** Twice in a row, while turned, zoomed and traced, and with markup in the seed. The
  files were well formed.
- **The claims.** A copy still passed `stet prove` with three slips in it: typing ignored what was
  typed, a tower had no ornaments, and the columns were sorted for a viewer on the wrong side.

## 2027-01-09, at 19bd47e

This review looked where the one above didn't, and found three small bugs. Each was seen on the
built page, in Chromium. The code hasn't changed since that review, so its bug is still open.

### Bug: Save as SVG can save another tower, under the name of the one that was asked for

- **Input:** open `/`, with motion on. Press *Give away the trick*. During the turn, which takes
  1.6 seconds, press *Save as SVG* and then *Grow another*.
- **Right answer:** a file of the Tower of Restless Pilgrims, which was on show when Save was
  pressed. At the least, a file's name should be that of the tower in it.
- **What it did:** tower-of-restless-pilgrims.svg held the Tower of Borrowed Owls. The tower that
  was asked for wasn't saved, and nothing said so. All three tries saved the new tower.
- **How far it goes:** entering the seed `ada` during the turn put the Tower of Ada under that same
  name, and moving Waterfalls saved the changed tower. From a tower at rest, the file was right.

### Bug: on a tall tower, one step count can hide another

- **Input:** open `?seed=s3&height=6&paradoxes=6`, and pick Storey 4. Stay at the front.
- **Right answer:** six counts of +3 that can be read, and add up to the list's 18 up. README.md
  says that you pick a storey to "count its steps".
- **What it did:** one red disc covers nearly all of another's number, so those that can be read add
  up to 15. Storey 4 of `s0` has a covered count too.
- **How far it goes:** at those dials, 25 of the seeds `s0` to `s59` have a storey with two discs
  that close. With the opening dials, discs overlapped too, but by much less.

### Bug: in high contrast, the picked storey can hardly be read

- **Input:** turn on a dark high-contrast theme, and pick any storey. This was seen with Chromium
  emulating `forced-colors: active` and `prefers-color-scheme: dark`.
- **Right answer:** the row is as easy to read as the others, which is what that setting is for.
- **What it did:** its name and steps turned black on dark brown (#000000 on #4a2118), a contrast of
  about 1.5 to 1.

### For the owner to decide

- **`it's` and `it’s` grow different towers,** under titles that look nearly the same. The ticket
  says that punctuation counts, but some keyboards choose the apostrophe for you.
- **The browser's Print gives the whole page,** with a small engraving beside the controls, on two
  sheets, or three in landscape.
- **Back keeps the turn.** Unlike *Grow another*, it shows its tower from the side if the last one
  was turned.

### What was tried

- **Typing.** Composing Japanese with an input method, also past the 32nd letter, and Undo after it.
  Greek final sigma, Georgian capitals, `ǆ` and a wide space. The micro sign `µ` loses its tower in
  capitals, as README.md says `ß` does.
- **Saving.** Four kinds of change while a save was waiting. A traced and outlined file with
  waterfalls looked like the page when it was opened by itself.
- **History.** 45 quick presses of *Grow another*, and Back through every one. An address with `&`
  and `+` in its seed, a fragment and an unknown parameter.
- **Tracing.** On 375 storeys of 75 towers, the counts added up to what the list says, and no count
  covered the middle of its storey's joint.
- **Turning.** Views straight along the grid and from behind, by eye, and a drag that ends off the
  paper.
- **The browser.** 12 window sizes from 320 by 225 to 3840 by 2160, with no sideways overflow.
  Scrolling by a finger on the print, and forced dark mode. Three minutes of motion on a lavish
  tower of six storeys, in which memory held steady.
