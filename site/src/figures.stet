// Draws the climbers. They're on a clear sheet over the engraving, so that it needn't be redrawn
// as they move, and each is masked by whatever is in front of it.
import ./camera { Camera, Vec }
import ./circuit { Circuit }
import ./climbers { Stance, Walker }
import ./engraver { Patch }
import ./marks { Mask }
import ./motion
import ./scene { Picture }
import ./tower { Tower }

// This is in radians for each tile, and gives about one pace to a step.
const pace = 10.0

pub view Figures(tower: Tower, picture: Picture) {
  for walker in climbers.crowd(tower.storeys, motion.time, picture.camera) {
    <Climber walker={walker} circuit={tower.storeys[walker.floor].circuit} picture={picture}/>
  }
}

view Climber(walker: Walker, circuit: Circuit, picture: Picture) {
  live swing = 0.24 * (walker.distance * pace).sin()

  <ClimberMask
    number={walker.number}
    circuit={circuit}
    tile={walker.stance.tile}
    picture={picture}
  />
  <g mask="url(#cover-{walker.number})">
    <g class="climber" transform={placement(walker.stance, picture.camera)}>
      <path class="legs" d="M{@swing.to_fixed(2)} 0L0-.7L{(-@swing).to_fixed(2)} 0"/>
      if walker.number % 2 == 0 {
        <path class="staff" d="M.42-1.55L{(0.46 + @swing * 0.6).to_fixed(2)} 0"/>
      }
      <path
        class="cloak"
        d="M-.38-.34Q-.34-1.1-.1-1.34L.2-1.3L.44-.92L.27-.86L.3-.4Q0-.26-.38-.34Z"
      />
      <circle class="face" cx="0.12" cy="-1.48" r="0.19"/>
      <path
        class="cloak"
        d="M.27-1.66Q0-1.84-.36-1.56Q-.16-1.5-.1-1.28L.08-1.28Q.02-1.56.27-1.66Z"
      />
    </g>
  </g>
}

// This takes a tile and not a stance, so that it's only worked out again as the climber leaves one.
view ClimberMask(number: Int, circuit: Circuit, tile: Int, picture: Picture) {
  live area = climbers.reach(circuit.tiles[tile], picture.camera)
  live patches = climbers.cover(picture, circuit, tile).map(mark => Patch { mark })

  <Mask figure="cover" number={number} area={@area} patches={@patches} is_open={true}/>
}

// A figure is drawn facing right, with its feet at the origin, in the units of the grid.
fn placement(stance: Stance, camera: Camera) -> Text {
  size = camera.scale * camera.tilt_cosine
  way = Vec(F64(stance.heading.dx), F64(stance.heading.dy), 0.0)
  width = if camera.rightward(way) < 0.0 { -size } else { size }
  "translate({camera.project(stance.feet).text()}) scale({width.to_fixed(2)} {size.to_fixed(2)})"
}
