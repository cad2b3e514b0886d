// The address holds the whole design. links.tests pins the towers that designs grow, and
// test/copy_link.mjs tries Copy link on the built page.
import test_tabs { open_tab, role }
import ./browsing { caption, dials, engraving_of, sample, send_to_friend }
import ./design { Design, OrnamentKind }
import ./helpers { expect_paths }
import ./tower { Tower }

with test_tabs

// A link leaves out what's at its default, so the defaults can't change either. The page runs as
// JavaScript, and the towers that it's compared with are grown natively, as in links.tests.
test "an address with no design is engraved as the first tower, stroke for stroke" {
  design = Design { seed: "restless pilgrims", height: 3, paradoxes: 3, ornament: 7 }
  expect_paths(open_tab("/"), ".tower", engraving_of(design))
}

test "every part of an address reaches the engraving" {
  tab = open_tab("/?seed=%E5%A1%94+%C3%A9lan&height=2&paradoxes=1&ornament=9&without=domes-trees")
  ornament_kinds: List<OrnamentKind> = [:banners, :lanterns, :statues]
  design = Design { seed: "塔 élan", height: 2, paradoxes: 1, ornament_kinds, ornament: 9 }
  expect_paths(tab, ".tower", engraving_of(design))
}

test "an address's waterfalls reach the engraving, and none leaves the tower as it was" {
  (asked, waterfalls) = each(("9", 2), ("0", 0), ("-1", 0), ("many", 0))
  design = Design { seed: "restless pilgrims", height: 4, paradoxes: 2, waterfalls, ornament: 7 }
  expect_paths(
    open_tab("/?height=4&paradoxes=2&waterfalls={asked}"),
    ".tower",
    engraving_of(design),
  )
}

test "an address that asks for too much gets the nearest tower" {
  tab = open_tab("/?height=-4&paradoxes=99&ornament=1000&without=dragons&seed={"x".repeat(500)}")
  expect caption(tab)[1] == "1 storey, with 1 endless staircase"
  expect tab.value("Ornament") == "10" and tab.value("Seed").size == 32
  tab.visit("/?height=tall")
  expect caption(tab)[1] == "3 storeys, with 3 endless staircases"
}

test "an address's waterfalls go to the nearest that fit, or to none if they can't be read" {
  (asked, got) = each(
    ("9", 2),
    ("99999999999999999999", 2),
    ("1.7", 2),
    ("1", 1),
    ("0", 0),
    ("-1", 0),
    ("many", 0),
    ("", 0),
    ("NaN", 0),
    ("inf", 0),
  )
  tab = open_tab("/?height=4&paradoxes=2&ornament=0&waterfalls={asked}")
  expect dials(tab) == "4 2 {got}"
  expect caption(tab)[1]
    == [
      "4 storeys, with 2 endless staircases",
      "4 storeys, with 1 endless staircase and 1 endless waterfall",
      "4 storeys, with 2 endless waterfalls",
    ][got]
}

test "an address with no tower leads back to one" {
  tab = open_tab("/cellar")
  tab.click(role(:link))
  expect caption(tab)[0] == "The Tower of Restless Pilgrims"
}

test "a reload keeps the whole design" {
  tab = open_tab("/")
  tab.type("Seed", "salt & 100% pepper")
  tab.type("Height", "2")
  tab.type("Ornament", "9")
  tab.click("Domes")
  tab.click("Statues")
  before = sample(tab)
  tab.reload()
  expect sample(tab) == before and tab.value("Seed") == "salt & 100% pepper"
  expect tab.value("Ornament") == "9"
  expect ["Domes", "Banners", "Statues"].map(kind => tab.is_checked(kind)) == [false, true, false]
}

test "a copied link grows the same tower" {
  tab = open_tab("/")
  tab.type("Seed", "a #1 tower?")
  tab.type("Paradoxes", "4")
  friend = send_to_friend(tab)
  expect tab.is_visible("Link copied. It grows this very tower.")
  expect caption(friend) == ["The Tower of A #1 Tower?", "4 storeys, with 4 endless staircases"]
  expect sample(friend) == sample(tab)
}

test "a copied link keeps a seed that's empty, or that looks like a part of an address" {
  seed = each("", " a  b ", "1+1=2&height=6", "%41 100%", "塔/🏰")
  plain = if seed == " a  b " { "a b" } else { seed }
  tab = open_tab("/?height=1")
  tab.type("Seed", seed)
  tab.type("Ornament", "10")
  tab.click("Trees")
  friend = send_to_friend(tab)
  expect ["Seed", "Height", "Ornament"].map(field => friend.value(field)) == [plain, "1", "10"]
  expect not friend.is_checked("Trees") and sample(friend) == sample(tab)
}
