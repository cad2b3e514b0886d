// The engraving itself. Its inks are in plate.css.
import ./camera { Camera, Rect }
import ./engraver { Mark }
import ./scene { Scene }

const width = 720
const height = 960
const tower_frame = Rect { left: 70.0, top: 50.0, right: 650.0, bottom: 870.0 }

pub view Plate(scene: Scene) {
  live picture = scene.picture(Camera(0.0), tower_frame)

  <svg class="engraving" viewBox="0 0 {width} {height}" role="img" aria-label="An impossible tower">
    <Hatching/>
    <rect class="paper" width={width} height={height}/>
    <Marks marks={@picture.marks}/>
  </svg>
}

pub view Marks(marks: [Mark]) {
  for i, mark in marks key i { <path class={mark.pen.name} d={mark.path}/> }
}

// The lines are ruled on the paper and not on the stone, so they run straight over a false joint.
view Hatching() {
  <defs>
    <pattern
      id="half-lit"
      width="30"
      height="3.6"
      patternUnits="userSpaceOnUse"
      patternTransform="rotate(30)"
    >
      <rect class="paper" width="30" height="3.6"/>
      <rect class="ruling" y="1" width="30" height="0.4"/>
    </pattern>
    <pattern
      id="shaded"
      width="30"
      height="2.2"
      patternUnits="userSpaceOnUse"
      patternTransform="rotate(-30)"
    >
      <rect class="paper" width="30" height="2.2"/>
      <rect class="ruling" y="0.6" width="30" height="1.15"/>
    </pattern>
    <pattern
      id="dark"
      width="2.2"
      height="2.2"
      patternUnits="userSpaceOnUse"
      patternTransform="rotate(45)"
    >
      <rect class="ruling" width="2.2" height="2.2"/>
      <rect class="paper" x="0.5" y="0.5" width="1.2" height="1.2"/>
    </pattern>
  </defs>
}
