// What's typed in the Seed field, what the field shows, and the tower that it grows. names.tests
// has the plain form itself, and test/typing.mjs watches the cursor on the built page.
import test_tabs { BrowserTab, css, open_tab }
import ./browsing { caption, copied_address, engraving_of, rows, sample, save, send_to_friend }
import ./design { Design }
import ./helpers { expect_paths }
import ./plate { sky_of }
import ./tower { Tower }

with test_tabs

// A tower with a storey of each kind. The seed is spelled as it is in an address.
fn four_storeys(seed: Str) -> Text { "/?seed={seed}&height=4&paradoxes=2&waterfalls=1" }

// Expects the tower and the sky that this seed has at `four_storeys`, stroke for stroke.
fn expect_engraving(tab: BrowserTab, seed: Str, ornament: Int = 7) {
  design = Design { seed, height: 4, paradoxes: 2, waterfalls: 1, ornament }
  expect_paths(tab, ".tower", engraving_of(design))
  expect tab.count(css("#engraving > {sky_of(design).join(" + ")}")) == 1
}

// The list of storeys from the top down, without their numbers.
fn listed(tab: BrowserTab) -> Text { rows(tab).map(row => row["Storey 1 ".size..]).join("; ") }

const grey_heron =
  "0 up, 36 down waterfall; 6 up, 6 down honest; 6 up, 6 down honest; 21 up, 3 down endless"

test "a seed names the tower and regrows it, and the old seed brings the old one back" {
  tab = open_tab("/")
  first = sample(tab)
  tab.type("Seed", "ada")
  expect caption(tab)[0] == "The Tower of Ada" and sample(tab) != first
  tab.type("Seed", "")
  expect caption(tab)[0] == "The Nameless Tower"
  tab.type("Seed", "restless pilgrims")
  expect sample(tab) == first
}

test "the name on the first print brings its tower back" {
  tab = open_tab("/?seed=x")
  tab.type("Seed", "RESTLESS PILGRIMS")
  expect sample(tab) == sample(open_tab("/"))
  expect rows(tab)[2] == "Storey 1 21 up, 3 down endless"
  expect tab.is_visible("Outline the 3 ornaments left out to keep the false joints in view")
}

test "a typed seed is engraved as its plain form, sky and all" {
  tab = open_tab(four_storeys("x"))
  for typed in ["ada", "Ada", "ADA"] {
    tab.type("Seed", typed)
    expect_engraving(tab, "ada")
  }
}

test "a typed seed's engraving outlasts a dial, a reload and a copied link" {
  tab = open_tab(four_storeys("x"))
  tab.type("Seed", "ADA")
  tab.type("Ornament", "10")
  friend = send_to_friend(tab)
  expect tab.value("Seed") == "ADA"
  expect_engraving(tab, "ada", ornament: 10)
  expect copied_address(tab) == "{four_storeys("ada")}&ornament=10"
  tab.reload()
  expect_engraving(tab, "ada", ornament: 10)
  expect_engraving(friend, "ada", ornament: 10)
}

test "capitals make no difference in any alphabet, but accents do" {
  tab = open_tab(four_storeys("x"))
  for (typed, storeys) in [
    (
      "ADA",
      "0 up, 36 down waterfall; 18 up, 0 down endless; 9 up, 9 down honest; 6 up, 6 down honest",
    ),
    (
      "ÉLAN",
      "0 up, 18 down waterfall; 18 up, 0 down endless; 6 up, 6 down honest; 9 up, 9 down honest",
    ),
    (
      "ELAN",
      "0 up, 36 down waterfall; 6 up, 6 down honest; 21 up, 3 down endless; 6 up, 6 down honest",
    ),
    (
      "БАШНЯ",
      "0 up, 18 down waterfall; 18 up, 0 down endless; 9 up, 9 down honest; 6 up, 6 down honest",
    ),
  ] {
    tab.type("Seed", typed)
    expect tab.value("Seed") == typed and listed(tab) == storeys
  }
}

test "an accent that's pasted by itself stays so in the field, and grows the composed word's tower" {
  elan = "0 up, 18 down waterfall; 18 up, 0 down endless; 6 up, 6 down honest; 9 up, 9 down honest"
  iodine =
    "0 up, 36 down waterfall; 18 up, 0 down endless; 6 up, 6 down honest; 6 up, 6 down honest"
  (pasted, composed, storeys) = each(
    ("e\u{301}lan", "%C3%A9lan", elan),
    ("E\u{301}LAN", "%C3%A9lan", elan),
    ("и\u{306}од", "%D0%B9%D0%BE%D0%B4", iodine),
  )
  tab = open_tab(four_storeys("x"))
  tab.type("Seed", "")
  tab.paste("Seed", pasted)
  expect tab.value("Seed") == pasted and listed(tab) == storeys
  expect sample(tab) == sample(open_tab(four_storeys(composed)))
}

test "after each key, the field holds just what has been typed" {
  tab = open_tab(four_storeys("x"))
  tab.type("Seed", "")
  var typed = ""
  for letter in " Grey   HERON ".chars {
    tab.press(if letter == ' ' { "space" } else { "{letter}" })
    typed.push_char(letter)
    expect tab.value("Seed") == typed
  }

  expect listed(tab) == grey_heron
}

test "a space between two words counts, and a second one leaves the tower and the cursor alone" {
  tab = open_tab(four_storeys("x"))
  tab.type("Seed", "GreyHeron")
  expect listed(tab)
    == "0 up, 18 down waterfall; 9 up, 9 down honest; 6 up, 6 down honest; 18 up, 0 down endless"
  for _ in "Heron".chars { tab.press("left") }
  for typed in ["Grey Heron", "Grey  Heron"] {
    tab.press("space")
    expect tab.value("Seed") == typed and listed(tab) == grey_heron
  }

  tab.press("x")
  expect tab.value("Seed") == "Grey  xHeron"
}

test "the field takes 32 letters as they're typed, extra spaces and all" {
  tab = open_tab("/?height=1&ornament=0")
  tab.type("Seed", "A{" ".repeat(30)}BC")
  expect tab.value("Seed") == "A{" ".repeat(30)}B" and caption(tab)[0] == "The Tower of A B"
  expect tab.address() == "/?height=1&ornament=0&seed=a+b&paradoxes=1"
}

// İ is two letters in lower case, of which a file's name would keep one.
test "the caption and the saved file's name go by the seed as it was typed" {
  tab = open_tab("/?height=1&ornament=0")
  for (typed, title, name) in [
    ("ada", "Ada", "ada"),
    ("ADA", "ADA", "ada"),
    ("İZMİR  GROẞ", "İZMİR GROẞ", "zm-r-gro"),
  ] {
    tab.type("Seed", typed)
    expect save(tab).name == "tower-of-{name}.svg"
    expect caption(tab)[0] == "The Tower of {title}"
  }
}

test "the tab's title goes by the seed as it was typed, and an empty one is nameless" {
  tab = open_tab("/")
  expect tab.title() == "The Tower of Restless Pilgrims · The Impossible Tower"
  tab.type("Seed", "ADA")
  expect tab.title() == "The Tower of ADA · The Impossible Tower"
  tab.type("Seed", "")
  expect tab.title() == "The Nameless Tower · The Impossible Tower"
  expect save(tab).name == "tower.svg"
}

test "a link with capitals or extra spaces keeps its tower, until a seed is typed" {
  (seed, plain) = each(("Ada", "ada"), ("a  b", "a b"))
  tab = open_tab(four_storeys(seed.replace(" ", "+")))
  expect_engraving(tab, seed)
  tab.type("Ornament", "10")
  tab.reload()
  expect tab.value("Seed") == seed
  expect_engraving(tab, seed, ornament: 10)
  tab.type("Seed", seed)
  expect_engraving(tab, plain, ornament: 10)
}

test "a link whose accent is a separate character keeps its tower" {
  tab = open_tab(four_storeys("e%CC%81lan"))
  tab.type("Ornament", "10")
  tab.reload()
  expect tab.value("Seed") == "e\u{301}lan"
  expect listed(tab)
    == "0 up, 18 down waterfall; 9 up, 9 down honest; 18 up, 0 down endless; 9 up, 9 down honest"
}
