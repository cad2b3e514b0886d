// The engraving itself. Its inks are in plate.css.
import ./annotations { Annotations, Pointers }
import ./camera { Camera, Rect }
import ./design { Design }
import ./engraver { Finish }
import ./figures { Figures }
import ./hatching { Hatching }
import ./marks { Marks }
import ./paper { border, height, tower_frame, width }
import ./scene { Scene }
import ./scenery { backdrop }
import ./tower { Tower }
import ./waters { Waters }

pub view Plate(
  design: Design,
  title: Str,
  tower: Tower,
  scene: Scene,
  turn: F64,
  finish: Finish,
  pointers: Pointers,
) {
  live scenery = backdrop(design, border, horizon_behind(scene))
  live picture = scene.picture(Camera(turn), tower_frame, finish: finish)

  <svg
    id="engraving"
    class="engraving"
    class.sketch={finish == :sketch}
    viewBox="0 0 {width} {height}"
    role="img"
    aria-label="{title}: {summary(tower)}"
  >
    <Hatching/>
    <rect class="paper" width={width} height={height}/>
    <Marks marks={@scenery}/>
    <Border/>
    <Caption title={title} summary={summary(tower)}/>
    <g class="tower"><Marks marks={@picture.marks}/></g>
  </svg>
  <svg id="overlay" class="engraving overlay" viewBox="0 0 {width} {height}" aria-hidden="true">
    <Waters tower={tower} picture={@picture}/>
    <Figures tower={tower} picture={@picture}/>
    <Annotations
      tower={tower}
      camera={@picture.camera}
      pointers={pointers}
      is_turned={turn != 0.0}
    />
  </svg>
}

// The sea has to reach a little way past the island, or the island would float in the sky. The
// island moves up and down the plate as it's turned, so this allows for every side.
fn horizon_behind(scene: Scene) -> F64 {
  var horizon = 600.0
  for turn in 0..360 by 15 {
    camera = Camera(F64(turn)).fitted(scene.extent, tower_frame)
    shore = scene.terrace.middle.plus(camera.sideways(0.0, -scene.terrace.radius))
    horizon = min(horizon, camera.project(shore).y - 30.0)
  }

  horizon
}

fn summary(tower: Tower) -> Text {
  storeys = tower.storeys.size.with_noun("storey", "storeys")
  (staircases, waterfalls) = (tower.endless_staircases().size, tower.endless_waterfalls().size)
  var kinds = List<Text>()
  if staircases > 0 {
    kinds.push(staircases.with_noun("endless staircase", "endless staircases"))
  }

  if waterfalls > 0 {
    kinds.push(waterfalls.with_noun("endless waterfall", "endless waterfalls"))
  }

  if kinds.is_empty() {
    "{storeys}, honestly built"
  } else {
    "{storeys}, with {kinds.join(" and ")}"
  }
}

view Caption(title: Str, summary: Str) {
  <text class="title" class.long={title.char_count() > 32} x={width / 2} y="930">{title}</text>
  <text class="summary" x={width / 2} y="948">{summary}</text>
}

view Border() {
  <path class="line" d={outline(border, 0.0)}/>
  <path class="heavy_line" d={outline(border, 5.0)}/>
}

fn outline(rect: Rect, outset: F64) -> Text {
  "M{rect.left - outset} {rect.top - outset}H{rect.right + outset}V{rect.bottom + outset}H{rect.left - outset}Z"
}
