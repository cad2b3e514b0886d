// Prints the engraver's marks.
import ./engraver { Mark }

pub view Marks(marks: [Mark]) {
  for i, mark in marks key i { <path class={mark.pen.name} d={mark.path}/> }
}
