// An engraving as a file that stands by itself.

const styles: Str = embed "../plate.css"

// `sheets` are SVG elements, from the bottom one up.
pub fn svg_file(sheets: [Text], width: Int, height: Int) -> Text {
  """
    <svg xmlns="http://www.w3.org/2000/svg" viewBox="0 0 {width} {height}">
    <style>{without_variables(styles)}</style>
    {sheets.join("\n")}
    </svg>
    """
}

// Many drawing programs don't know CSS's variables, so each is replaced by its first value.
fn without_variables(css: Str) -> Text {
  var plain: Text = css
  for line in css.lines() {
    (name, value) = line.trim().cut(':')
    if name.starts_with("--") and value?.strip_suffix(";") is some(color) {
      plain = plain.replace("var({name})", color.trim())
    }
  }

  plain
}

// Only ASCII letters and digits are kept, since any system accepts those.
pub fn file_name(seed: Str) -> Text {
  var spaced = ""
  for letter in seed.lower_ascii().chars {
    spaced.push_char(if letter is 'a'..='z' | '0'..='9' { letter } else { ' ' })
  }

  words = spaced.split(' ').list().filter(word => not word.is_empty())
  if words.is_empty() { "tower.svg" } else { "tower-of-{words.join("-")}.svg" }
}

expect without_variables("  --red: #c00;\na \{ fill: var(--red) }").ends_with("fill: #c00 }")
expect file_name(" ../Salt & Pepper") == "tower-of-salt-pepper.svg"
expect file_name("élan") == "tower-of-lan.svg"
expect file_name("塔") == "tower.svg"
