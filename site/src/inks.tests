// The other tests read paths and their classes, and take it that plate.css inks them as it should.
import test_tabs { css, open_tab }
import ./shapes { Pen }

const styles: Str = embed "../plate.css"

fn without_comments(text: Str) -> Text {
  (before, some(rest)) = text.cut_text("/*") else return text
  "{before}{without_comments(rest.cut_text("*/").1 else "")}"
}

// The values that a property is given by each rule whose selector ends with this class, in order.
pub fn values_of(property: Str, class: Str) -> List<Text> {
  var values = List<Text>()
  sheet = without_comments(styles)
  for rule in sheet.split('}') {
    (selectors, some(body)) = rule.cut('{') else continue
    if not selectors.split(',').list().any(selector => selector.trim().ends_with(".{class}")) {
      continue
    }

    for declaration in body.split(';') {
      (name, some(value)) = declaration.cut(':') else continue
      if name.trim() == property { values.push(value.trim()) }
    }
  }

  values
}

test "in a mask, whatever is in front is black, which hides" {
  expect values_of("fill", "solid-cover") == ["black"]
  expect values_of("stroke", "solid-cover") == ["black"]
  expect values_of("stroke", "thin-cover") == ["black"]
  expect values_of("fill", "thin-cover").is_empty()
  expect values_of("fill", "uncovered") == ["white"]
}

fn is_paint(fill: Str) -> Bool {
  if fill.strip_prefix("var(")?.strip_suffix(")") is some(name) {
    colors = values_of(name, "engraving")
    return not colors.is_empty() and colors.all(color => is_paint(color))
  }

  fill.starts_with("url(#") or (fill.starts_with("#") and fill.size == 7)
}

// Painting from back to front only settles what covers what if the paint can't be seen through.
test "a pen has a solid fill just when the engraver says so, in a sketch as well" {
  expect values_of("fill", "engraving") == ["none"]
  for pen in Pen.all {
    fills = values_of("fill", pen.name)
    expect fills.is_empty() == not pen.is_filled
    expect fills.all(fill => is_paint(fill))
    expect (values_of("opacity", pen.name) + values_of("fill-opacity", pen.name)).is_empty()
  }
}

test "each hatching is on the plate, and those for stone are ruled on a solid wash" with test_tabs {
  tab = open_tab("/?height=1&ornament=0")
  for pen in [Pen.half_lit, Pen.shaded, Pen.unlit, Pen.hatch] {
    pattern = values_of("fill", pen.name)[0].strip_prefix("url(")?.strip_suffix(")")
      else panic("not a pattern")
    wash = tab.attribute(css("#engraving pattern{pattern} > rect:first-child"), "class")
      else panic("no wash")
    [fill] = values_of("fill", wash) else panic("a wash has one fill")
    expect is_paint(fill) == (pen != :hatch)
  }
}

test "the lines that give the trick away are red" {
  for class in ["dotted", "thread", "ring", "phantom"] {
    expect values_of("stroke", class) == ["var(--red)"]
  }
}

test "the styles can go in a saved file as they are, with nothing that XML would take for markup" {
  expect not styles.has('<') and not styles.has('&')
}
