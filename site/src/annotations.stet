// The red ink that explains a tower.
import ./camera { Camera, Vec }
import ./structure { false_joints }
import ./tower { Tower }

// A dotted line across each false joint. From the front, its two ends are the same spot.
pub view Gaps(tower: Tower, camera: Camera, radius: F64) {
  for i, joint in false_joints(tower.storeys) key i {
    (from, to) = (camera.project(Vec.of(joint.exit.at)), camera.project(Vec.of(joint.entry.at)))
    <g class="gap">
      <line class="halo" x1={from.x} y1={from.y} x2={to.x} y2={to.y}/>
      <line class="dotted" x1={from.x} y1={from.y} x2={to.x} y2={to.y}/>
      <circle cx={from.x} cy={from.y} r={radius}/>
      <circle cx={to.x} cy={to.y} r={radius}/>
    </g>
  }
}
