// The patterns that plate.css shades with. Their lines are ruled on the paper and not on the
// stone, so they run straight over a false joint.

pub view Hatching() {
  <defs>
    <Ruling id="half-lit" wash="light-wash" angle={30} spacing={3.6} weight={0.3}/>
    <Ruling id="shaded" wash="deep-wash" angle={-30} spacing={2.2} weight={0.8}/>
    <Ruling id="unlit" wash="deep-wash" angle={45} spacing={2.2} weight={1.0} is_crossed={true}/>
    <Ruling id="hatch" wash="no-wash" angle={-50} spacing={1.8} weight={0.65}/>
  </defs>
}

view Ruling(
  id: HtmlName,
  wash: HtmlName,
  angle: Int,
  spacing: F64,
  weight: F64,
  is_crossed: Bool = false,
) {
  length = 10.0 * spacing

  <pattern
    id={id}
    width={length}
    height={spacing}
    patternUnits="userSpaceOnUse"
    patternTransform="rotate({angle})"
  >
    <rect class={wash} width={length} height={spacing}/>
    <rect class="ruling" y="0.6" width={length} height={weight}/>
    if is_crossed {
      for i in 0..10 {
        <rect class="ruling" x={F64(i) * spacing} width={weight} height={spacing}/>
      }
    }
  </pattern>
}
