// The red ink that explains a tower.
import ./camera { Camera, Vec }
import ./carvings
import ./circuit { Circuit }
import ./counts { Disc }
import ./engraver { engrave }
import ./mills
import ./ornaments { Ornament }
import ./paper
import ./shapes { Shape, wire }
import ./structure { false_joints }
import ./tower { Tower }

// What the person has asked to have pointed out.
pub data Pointers { traced_floor: Int? = none, shows_left_out: Bool = false }

// The counts go last, so that nothing is printed over them.
pub view Annotations(tower: Tower, camera: Camera, pointers: Pointers, is_turned: Bool) {
  live traced = tower.storeys.get(try pointers.traced_floor)?.circuit

  if pointers.shows_left_out { <LeftOut tower={tower} camera={camera}/> }
  if @traced is some(circuit) { <Tracing circuit={circuit} camera={camera}/> }
  if is_turned { <Gaps tower={tower} camera={camera} radius={4.5}/> }
  if @traced is some(circuit) { <Counts circuit={circuit} camera={camera}/> }
}

view LeftOut(tower: Tower, camera: Camera) {
  for i, ornament in tower.left_out key i {
    <path class="phantom" d={phantom(ornament, camera)}/>
  }
}

// An outline shows through the tower, so a drape needs one even when its wall is turned away.
pub fn phantom(ornament: Ornament, camera: Camera) -> Text {
  shapes = carvings.model(ornament).flat_map(solid => solid.shapes).map(shape => match shape {
    :drawn(faces, pen) if ornament.form == :drape =>
      Shape.drawn(faces.map(face => wire(face.corners)), pen)
    else => shape
  })

  engrave(shapes, camera, finish: :sketch).map(mark => mark.path).join("")
}

// A line along a route, and a ring round its false joint.
view Tracing(circuit: Circuit, camera: Camera) {
  live path = center_line(circuit, camera)

  <g class="tracing">
    <path class="halo" d={@path}/>
    <path class="thread" d={@path}/>
    if circuit.false_joint() is some(joint) {
      at = camera.project(Vec.of(joint.entry.at))
      <circle class="halo" cx={at.x} cy={at.y} r={camera.scale * 1.3}/>
      <circle class="ring" cx={at.x} cy={at.y} r={camera.scale * 1.3}/>
    }
  </g>
}

// The steps of each span or fall. The stems go first, so that none is printed over a number.
view Counts(circuit: Circuit, camera: Camera) {
  live discs = counts.lay_out(circuit, camera, paper.border)
  live stems = @discs.map(disc => "M{disc.tip.text()}L{disc.middle.text()}").join("")
  live tips = @discs.map(disc => "M{disc.tip.text()}h0").join("")

  <g class="counts">
    <path class="stems" d={@stems}/>
    <path class="tips" d={@tips}/>
    for i, disc in @discs key i { <Count disc={disc}/> }
  </g>
}

view Count(disc: Disc) {
  <g class="count" transform="translate({disc.middle.text()})">
    <circle r={disc.radius()}/>
    <text y="4.5">
      if disc.steps > 0 { "+{disc.steps}" } else { "−{-disc.steps}" }
    </text>
  </g>
}

fn center_line(circuit: Circuit, camera: Camera) -> Text {
  var path = "M{camera.project(Vec.of(circuit.tiles[0].entry().at)).text()}"
  for tile in circuit.tiles {
    bends: List<Vec> = if tile.fall > 0 {
      [mills.on_fall(tile, F64(tile.fall)), mills.on_fall(tile, 0.0)]
    } else {
      [Vec.of(tile.at).raised(F64(tile.slope.rise) / 2.0)]
    }

    for at in bends + [Vec.of(tile.exit().at)] { path.add("L{camera.project(at).text()}") }
  }

  path
}

// A dotted line across each false joint. From the front, its two ends are the same spot.
pub view Gaps(tower: Tower, camera: Camera, radius: F64) {
  for i, joint in false_joints(tower.storeys) key i {
    (from, to) = (camera.project(Vec.of(joint.exit.at)), camera.project(Vec.of(joint.entry.at)))
    <g class="gap">
      <line class="halo" x1={from.x} y1={from.y} x2={to.x} y2={to.y}/>
      <line class="dotted" x1={from.x} y1={from.y} x2={to.x} y2={to.y}/>
      <circle cx={from.x} cy={from.y} r={radius}/>
      <circle cx={to.x} cy={to.y} r={radius}/>
    </g>
  }
}
