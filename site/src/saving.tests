// A saved file holds the tower that was on show when Save was pressed, under that tower's name.
// test/water.mjs draws such a file by itself, and keepsake.stet has examples of names.
import test_tabs { BrowserTab, TestFile, css, open_tab, wait }
import ./browsing { caption, engraving_of, only_download, save, trace_storey }
import ./design { Design }
import ./tower { Tower }

with test_tabs

// The marks of the tower in a saved file, in the form that `printed` gives. Whatever moves is on
// another sheet.
fn marks_in(file: TestFile) -> List<Text> {
  (_, some(rest)) = file.text().cut_text(`<g class="tower">`) else panic("no tower")
  rest.cut_text("</g>").0.split_text("<path").list()[1..].map(path => {
    [some(class), some(d)] = ["class", "d"].map(name => path.cut_text(" {name}=\"").1?.cut('"').0)
      else panic("a mark has a class and a path")
    "path[class='{class}'][d='{d}']"
  })
}

// What's written on each of a traced storey's discs.
fn counts_in(file: TestFile) -> List<Text> {
  discs = file.text().split_text(`class="count"`).list()[1..]
  discs.map(disc => disc.cut_text("</text>").0.cut_last('>').1 else panic("a count has a number"))
}

fn elements_in(file: TestFile, class: Str) -> Int {
  file.text().split_text("class=\"{class}\"").list().size - 1
}

fn has_caption(file: TestFile, caption: [Text]) -> Bool {
  caption.all(line => file.text().contains(">{line}</text>"))
}

test "the saved file has the whole engraving, its climbers and its inks" {
  tab = open_tab("/?seed=Ada+<%26>+Bo&height=2")
  tab.click("Rest the climbers")
  file = save(tab)
  svg = file.text()
  expect file.name == "tower-of-ada-bo.svg"
  expect svg.contains(">The Tower of Ada &lt;&amp;&gt; Bo</text>")
  expect svg.split_text("<path ").list().size - 1 == tab.count(css(".sheets path"))
  expect svg.contains(".cloak \{ fill: #27588c }") and not svg.contains("var(--")

  // The climbers' sheet goes on top.
  expect svg.cut_text(`id="engraving"`).1?.contains(`id="overlay"`) == true
}

test "the saved file has what's pointed out on the print, and is the same however that's zoomed" {
  tab = open_tab("/")
  tab.click("Rest the climbers")
  tab.click(css(".left-out input"))
  trace_storey(tab, 1)
  file = save(tab)
  expect elements_in(file, "phantom") == 3 and elements_in(file, "ring") == 1
  expect counts_in(file).sorted().join(" ") == "+3 +3 +3 +3 +3 +6 −3"

  unzoomed = tab.bounding_box(css("#engraving"))
  tab.click("Zoom in")
  wait(1s)
  expect tab.bounding_box(css("#engraving")).width > unzoomed.width
  expect save(tab) == file
}

test "a control character in the seed stays out of the saved file, which XML would refuse" {
  tab = open_tab("/?seed=ada%0Bbo%01%EF%BF%BF&height=1")
  file = save(tab)
  expect not ["\u{b}", "\u{1}", "\u{ffff}"].any(letter => file.text().contains(letter))
  expect file.text().contains(">The Tower of Ada Bo</text>")
}

// A sweep is saved as soon as it's asked for, before the tower has moved at all.
table Motion | ends_at: F64 {
  resting    | 0.0
  sweeping   | 60.0
  sliding    | 25.0
}

type Sequel = nothing | grow | retype | respell | dial | untick | back | turn | reload

test "a saved file is the full engraving of the tower on show, whatever is done next" {
  set_time_limit(5m)
  (motion, sequel) = (each(Motion.all), each(Sequel.all))
  tab = open_tab("/?seed=x&height=1")
  tab.set_frame_rate(2)
  tab.click("Grow another")
  tab.type("Seed", "ada")
  match motion {
    :resting => {}
    :sweeping => tab.click("Give away the trick")
    :sliding => tab.type("Walk round", "25")
  }

  tab.click("Save as SVG")
  match sequel {
    :nothing => {}
    :grow => tab.click("Grow another")
    :retype => tab.type("Seed", "bo")
    :respell => tab.type("Seed", "ADA")
    :dial => tab.type("Height", "2")
    :untick => tab.click("Trees")
    :back => tab.back()
    :turn => tab.type("Walk round", "60")
    :reload => tab.reload()
  }

  wait(3s)
  file = only_download(tab)
  expect file.name == "tower-of-ada.svg"
  expect has_caption(file, ["The Tower of Ada", "1 storey, with 1 endless staircase"])

  design = Design { seed: "ada", height: 1, paradoxes: 1, ornament: 7 }
  expect marks_in(file) == engraving_of(design, turn: motion.ends_at)
  expect elements_in(file, "gap") == if motion == :resting { 0 } else { 1 }
}

const first_caption: List<Text> = [
  "The Tower of Restless Pilgrims",
  "3 storeys, with 3 endless staircases",
]

// The first tower, partway through giving away its trick.
fn open_turning() -> BrowserTab {
  tab = open_tab("/")
  tab.set_frame_rate(2)
  tab.click("Give away the trick")
  wait(1s)
  expect tab.count(css(".print .sketch")) == 1
  tab
}

test "a save during a turn holds the tower that was on show, and the next change still happens" {
  set_time_limit(2m)
  (control, entry) =
    each(("Grow another", ""), ("Seed", "ada"), ("Waterfalls", "1"), ("Ornament", "0"))
  tab = open_turning()
  tab.click("Save as SVG")
  if entry.is_empty() { tab.click(control) } else { tab.type(control, entry) }
  wait(3s)
  file = only_download(tab)
  expect file.name == "tower-of-restless-pilgrims.svg" and has_caption(file, first_caption)
  for pen in ["hairline", "leaf"] {
    expect marks_in(file).any(mark => mark.starts_with("path[class='{pen}']"))
  }

  if entry.is_empty() {
    expect caption(tab)[0] != first_caption[0] and tab.value("Walk round") == "0"
  } else {
    expect tab.value(control) == entry and tab.value("Walk round") == "-60"
  }
}

test "two saves during one turn give two files, each with its own tower" {
  tab = open_turning()
  tab.click("Save as SVG")
  tab.type("Seed", "ada")
  tab.click("Save as SVG")
  wait(3s)
  [first, second] = tab.downloads() else panic("there should be two downloads")
  expect first.name == "tower-of-restless-pilgrims.svg" and has_caption(first, first_caption)
  expect second.name == "tower-of-ada.svg" and has_caption(second, ["The Tower of Ada"])
  expect marks_in(first) != marks_in(second)
}

test "a save during a turn that's left alone shows where it ends, and doesn't cut it short" {
  tab = open_turning()
  degrees = tab.value("Walk round")
  tab.click("Save as SVG")
  expect tab.value("Walk round") == degrees and tab.count(css(".print .sketch")) == 1
  wait(3s)
  tab.click("Save as SVG")
  wait(100ms)
  [during, after] = tab.downloads() else panic("there should be two downloads")
  expect marks_in(during) == marks_in(after) and not during.text().contains(`engraving sketch`)
  expect elements_in(during, "gap") == 3
}
