// Working the page and reading it back, for tests.
import test_tabs { BrowserTab, TestFile, css, open_blank_tab, open_tab, wait }
import ./camera { Camera, Spot }
import ./design { Design }
import ./helpers { outlines, printed }
import ./paper { tower_frame }
import ./scene { Scene }
import ./tower { Tower }

// This is the tests' own figure, so that a change to the page's is noticed.
const tiles_per_second = 0.55

pub fn time_to_walk(tiles: F64) -> Duration {
  Duration.from_ms((1000.0 * tiles / tiles_per_second).round().to_int_clamped())
}

pub fn open_with_less_motion(address: Str) -> BrowserTab {
  tab = open_blank_tab()
  tab.set_reduced_motion(true)
  tab.visit(address)
  tab
}

// The link that was last copied, without its origin.
pub fn copied_address(tab: BrowserTab) -> Text {
  (_, some(query)) =
    (tab.copied() else panic("nothing was copied")).cut('?') else panic("no design")
  "/?{query}"
}

// Presses Copy link, and opens that in someone else's browser.
pub fn send_to_friend(tab: BrowserTab) -> BrowserTab {
  tab.click("Copy link")
  open_tab(copied_address(tab), browser: "friend")
}

// Presses Save as SVG, and expects that to give one more file.
pub fn save(tab: BrowserTab) -> TestFile {
  earlier = tab.downloads().size
  tab.click("Save as SVG")
  wait(100ms)
  [file] = tab.downloads()[earlier..] else panic("a save should give one file")
  file
}

pub fn only_download(tab: BrowserTab) -> TestFile {
  [file] = tab.downloads() else panic("there should be one download")
  file
}

pub fn caption(tab: BrowserTab) -> List<Text> { tab.texts(css(".print .title, .print .summary")) }

// Some paths from the middle of the drawing, which are enough to tell two towers apart.
pub fn sample(tab: BrowserTab) -> List<Text?> {
  [100, 150, 200].map(n => tab.attribute(css(".print .tower > path:nth-of-type({n})"), "d"))
}

pub fn rows(tab: BrowserTab) -> List<Text> { tab.texts(css(".route")) }

pub fn dials(tab: BrowserTab) -> Text {
  ["Height", "Paradoxes", "Waterfalls"].map(dial => tab.value(dial)).join(" ")
}

// The words beside a dial.
pub fn reading(tab: BrowserTab, dial: Str) -> Text {
  [words] = tab.texts(css(".dial:has([aria-label='{dial}']) .reading")) else panic("no such dial")
  words
}

pub fn trace_storey(tab: BrowserTab, storey: Int) {
  tab.click(css(".ledger li:nth-last-child({storey}) button"))
}

pub fn number_of(tab: BrowserTab, selector: Str, attribute: Str) -> F64 {
  tab.attribute(css(selector), attribute)?.to_float() else panic("{selector} has no {attribute}")
}

// Reads a spot from two of an element's attributes, such as cx and cy.
pub fn spot_of(tab: BrowserTab, selector: Str, x: Str, y: Str) -> Spot {
  Spot { x: number_of(tab, selector, x), y: number_of(tab, selector, y) }
}

// The marks of a design's tower, in the form that `printed` gives.
pub fn engraving_of(design: Design, turn: F64 = 0.0) -> List<Text> {
  Scene.of(Tower.grow(design)).picture(Camera(turn), tower_frame).marks.map(printed)
}

// Adds up the counts that are printed along the traced route, as steps up and steps down.
pub fn traced_steps(tab: BrowserTab) -> (Int, Int) {
  counts = tab.texts(css(".count text"))
    .map(text => text.replace("−", "-").to_int() else panic("not a count"))
  (counts.sum(count => max(count, 0)), counts.sum(count => max(-count, 0)))
}

// How far the line across a false joint runs to the right, and down.
pub fn gap(tab: BrowserTab, figure: Str) -> (F64, F64) {
  line = "{figure} .gap .dotted"
  (
    number_of(tab, line, "x2") - number_of(tab, line, "x1"),
    number_of(tab, line, "y2") - number_of(tab, line, "y1"),
  )
}

// The traced route's start, and then the middle and the end of each of its tiles.
pub fn thread(tab: BrowserTab) -> List<Spot> {
  outlines(tab.attribute(css(".thread"), "d") else panic("nothing is traced"))[0]
}

pub fn thread_is_closed(tab: BrowserTab) -> Bool {
  spots = thread(tab)
  (start, end) = (spots[0], spots[spots.size - 1])

  // The path's numbers are rounded to a tenth.
  (start.x - end.x).hypot(start.y - end.y) < 0.15
}

pub fn first_climber(tab: BrowserTab) -> Text? {
  tab.attribute(css(".overlay > g[mask='url(#cover-0)'] > .climber"), "transform")
}
