// Prints the engraver's marks, in ink or as a mask.
import ./camera { Rect }
import ./engraver { Mark, Patch }

pub view Marks(marks: [Mark]) {
  for i, mark in marks key i { <path class={mark.pen.name} d={mark.path}/> }
}

// What's drawn through this shows only inside `area`, and there only where the last patch is a
// surface. Where there's no patch, it shows if the mask `is_open`.
pub view Mask(figure: HtmlName, number: Int, area: Rect, patches: [Patch], is_open: Bool = false) {
  (width, height) = (area.right - area.left, area.bottom - area.top)

  <mask
    id="{figure}-{number}"
    maskUnits="userSpaceOnUse"
    x={area.left}
    y={area.top}
    width={width}
    height={height}
  >
    if is_open {
      <rect fill="white" x={area.left} y={area.top} width={width} height={height}/>
    }
    for i, patch in patches key i { <path class={ink_of(patch)} d={patch.mark.path}/> }
  </mask>
}

fn ink_of(patch: Patch) -> Literal {
  if patch.is_surface { return "uncovered" }
  if patch.mark.pen.is_filled { "solid-cover" } else { "thin-cover" }
}
