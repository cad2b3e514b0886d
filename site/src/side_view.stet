// The small second figure, which gives the trick away.
import ./annotations { Gaps }
import ./camera { Rect }
import ./marks { Marks }
import ./scene { Scene }
import ./side_sight { from_the_side }
import ./structure { false_joints }
import ./tower { Tower }
import ./waters { StillWheels }

const width = 360
const height = 400
const tower_frame = Rect { left: 16.0, top: 18.0, right: 344.0, bottom: 384.0 }

pub view SideView(tower: Tower) {
  live picture = Scene.masonry_of(tower).picture(from_the_side, tower_frame, finish: :sketch)
  live gaps = false_joints(tower.storeys).size

  <figure class="side-view">
    <svg
      class="engraving sketch miniature"
      viewBox="0 0 {width} {height}"
      role="img"
      aria-label="The tower from the side, with {@gaps.with_noun("gap", "gaps")}"
    >
      <rect class="paper" width={width} height={height}/>
      <Marks marks={@picture.marks}/>
      <StillWheels tower={tower} picture={@picture}/>
      <Gaps tower={tower} camera={@picture.camera} radius={3.0}/>
    </svg>
    <figcaption>
      <b>"From the side. "</b>
      if @gaps == 0 {
        "There's nothing to give away. This tower could really be built."
      } else {
        "Each red line spans a gap. In the engraving it points straight at your eye, and vanishes."
      }
    </figcaption>
  </figure>
}
