// Draws what moves in the waterfalls. Like the climbers, it's on the clear sheet over the
// engraving, and is masked by whatever is in front of it.
import ./camera { Camera }
import ./currents { Current, area_of, currents_of }
import ./engraver { engrave }
import ./marks { Marks, Mask }
import ./motion
import ./scene { Picture }
import ./tower { Tower }

pub view Waters(tower: Tower, picture: Picture) {
  for i, current in currents_of(tower.storeys) key i {
    <CurrentMask figure="current" number={i} current={current} picture={picture}/>
    <g class="current" class.wheel={current.course is :wheel} mask="url(#current-{i})">
      <Flow current={current} camera={picture.camera}/>
    </g>
  }
}

view Flow(current: Current, camera: Camera) {
  <Marks marks={engrave(current.shapes(motion.time), camera)}/>
}

// The side view keeps still, but its wheels need their spokes.
pub view StillWheels(tower: Tower, picture: Picture) {
  for i, current in currents_of(tower.storeys) if current.course is :wheel key i {
    <CurrentMask figure="still" number={i} current={current} picture={picture}/>
    <g mask="url(#still-{i})">
      <Marks marks={engrave(current.shapes(0.0), picture.camera, finish: :sketch)}/>
    </g>
  }
}

view CurrentMask(figure: HtmlName, number: Int, current: Current, picture: Picture) {
  live patches = current.patches(picture)

  <Mask figure={figure} number={number} area={area_of(@patches)} patches={@patches}/>
}
